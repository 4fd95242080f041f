// What a car's fuel costs, and who pays what.
import ./carpool { Carpool }
import ./fan { Fan }

// `seats` counts both legs, so an adult with one child who goes there and back in the car has four.
pub data Share { fan: Fan, seats: Int, cents: Int }

pub type Bill { pub readonly cents: Int, pub readonly shares: List<Share> }
  claim @shares.sum(share => share.cents) == @cents

// The driver's share comes first.
pub fn Bill.of(car: Carpool) -> Bill {
  claim result.cents == cost(car)

  // Nobody is paid to travel, and everyone pays for their own seats, to within a cent.
  claim every share in result.shares {
    share.cents >= 0 and is_fair(share, result.cents, result.shares.sum(other => other.seats))
  }

  cents = cost(car)
  unpaid = car.everyone().map(fan => Share { fan, seats: seats_taken(car, fan), cents: 0 })
  Bill { cents, shares: split(cents, unpaid) }
}

// The cost is rounded once, to the nearest cent.
fn cost(car: Carpool) -> Size {
  rate = car.driver.car?.cents_per_100_km else panic("a driver has a car")
  (car.meters() * rate + 50_000) / 100_000
}

fn seats_taken(car: Carpool, fan: Fan) -> Size {
  if car.carries(:out, fan.id) and car.carries(:home, fan.id) {
    2 * fan.heads()
  } else {
    fan.heads()
  }
}

spec fn is_fair(share: Share, cents: Int, all_seats: Int) -> Bool {
  (share.cents - 1) * all_seats < cents * share.seats < (share.cents + 1) * all_seats
}

// What's lost by rounding one share down is carried to the next, so nothing is lost in the end.
fn split(cents: Size, unpaid: [Share]) -> List<Share> {
  require unpaid.size > 0 and every share in unpaid { share.seats > 0 }
  claim result.sum(share => share.cents) == cents
  claim result.sum(share => share.seats) == unpaid.sum(share => share.seats)
  claim every share in result {
    share.cents >= 0 and is_fair(share, cents, unpaid.sum(other => other.seats))
  }

  all_seats = unpaid.sum(share => share.seats)
  var shares = List<Share>(), carry = 0
  for at, share in unpaid {
    invariant 0 <= carry < all_seats
    invariant shares.sum(it => it.seats) == unpaid[..at].sum(it => it.seats)
    invariant shares.sum(it => it.cents) * all_seats + carry == cents * shares.sum(it => it.seats)

    due = cents * share.seats + carry
    shares.push(Share { ..share, cents: due / all_seats })
    carry = due % all_seats
  }

  shares
}
