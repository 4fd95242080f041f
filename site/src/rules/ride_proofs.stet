// What follows from the rule for sharing a car.
part of ride

// Whoever can share a car can still share it when one passenger drops out.
pub proof fn fewer_can_share(fixture: Fixture, leg: Leg, fewer: [Fan], extra: Fan, more: [Fan]) {
  require fewer.size > 0 and is_permutation(more, fewer + [extra]) and more[0] == fewer[0]
  require can_share(fixture, leg, more)
  claim can_share(fixture, leg, fewer)

  unfold can_share
  permutation_distinct(more, fewer + [extra], fan => fan.id)
  permutation_sum(more, fewer + [extra], fan => 1 + fan.children.count(child => child.is_coming))
  prove every fan in fewer { more.has(fan) }
  prove extra != fewer[0] by { prove (fewer + [extra])[fewer.size] == extra }
  if fewer[0].car is some(car) {
    prove every order: List<Fan> {
      if is_within_detour(fixture, leg, more, order, car.detour_km) {
        any shorter: List<Fan> {
          is_within_detour(fixture, leg, fewer, shorter, car.detour_km)
        }
      }
    } by {
      prove order.has(extra)
      if order.find(extra) is some(stop) {
        route.without_stop(fixture, leg, order, stop)
        prove is_permutation(order.without(stop), fewer)
        prove fewer[..1] == more[..1]
        prove is_within_detour(fixture, leg, fewer, order.without(stop), car.detour_km)
      }
    }
  }
}
