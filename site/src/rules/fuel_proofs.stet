// Why rounded shares stay near their parts, and never come to more than the cost.
part of fuel

spec fn has_same_seats(these: [Share], those: [Share]) -> Bool {
  these.size == those.size and every at, share in these {
    share.fan == those[at].fan and share.seats == those[at].seats
  }
}

// These two say what `step_below` and `goes_up` do, in arithmetic that can't overflow.
spec fn below(parts: Parts, seats: Size) -> Int {
  claim result >= 0 and result % parts.step == 0
  claim result * parts.all_seats + parts.cents * seats % (parts.all_seats * parts.step)
    == parts.cents * seats

  parts.cents * seats / (parts.all_seats * parts.step) * parts.step
}

spec fn is_half_or_more(parts: Parts, seats: Size) -> Bool {
  2 * (parts.cents * seats % (parts.all_seats * parts.step)) >= parts.all_seats * parts.step
}

// It's at the step below its part, or at the step above if that's the nearest.
spec fn is_rounded(parts: Parts, share: Share) -> Bool {
  share.seats > 0
    and (share.cents == below(parts, share.seats)
      or (is_half_or_more(parts, share.seats)
        and share.cents == below(parts, share.seats) + parts.step))
}

spec fn are_rounded(parts: Parts, shares: [Share]) -> Bool {
  shares.sum(it => it.cents) <= parts.cents and every share in shares {
    is_rounded(parts, share)
      and every other in shares { other.seats != share.seats or other.cents == share.cents }
  }
}

spec fn is_held_down(parts: Parts, share: Share) -> Bool {
  is_half_or_more(parts, share.seats) and share.cents == below(parts, share.seats)
}

spec fn has_had_its_turn(parts: Parts, shares: [Share], share: Share) -> Bool {
  not is_held_down(parts, share)
    or parts.cents - shares.sum(it => it.cents) < one_step_each(shares, share.seats, parts.step)
}

spec fn is_near(share: Share, parts: Parts) -> Bool {
  (over, step) = (excess(share, parts.cents, parts.all_seats), parts.step * parts.all_seats)
  share.cents >= 0
    and share.cents % parts.step == 0
    and -step < over
    and 2 * over <= step
    and (2 * over > -step or is_held_down(parts, share))
}

proof fn steps_below_fit(parts: Parts, shares: [Share]) {
  require every it in shares { it.cents * parts.all_seats <= parts.cents * it.seats }
  claim shares.sum(it => it.cents) * parts.all_seats <= parts.cents * shares.sum(it => it.seats)

  if shares.size > 0 { steps_below_fit(parts, shares[..shares.size - 1]) }
}

proof fn raising_adds_a_step_each(parts: Parts, shares: [Share], seats: Size, raised: [Share]) {
  require every it in shares { is_rounded(parts, it) }
  require raised.size == shares.size and every at, it in shares {
    raised[at].cents == if it.seats == seats { below(parts, seats) + parts.step } else { it.cents }
  }

  claim 0
    <= raised.sum(it => it.cents) - shares.sum(it => it.cents)
    <= one_step_each(shares, seats, parts.step)

  last = shares.size - 1
  if last >= 0 {
    raising_adds_a_step_each(parts, shares[..last], seats, raised[..last])
  }
}
