// People to ring, each with what they were told and what's so now.
import ../rules/clock
import ../rules/fan { Leg }
import ../rules/news
import ../rules/telling { Call, is_another_trip }

pub view CallList(calls: [Call], buttons: view(Call)) {
  <ul class="calls">
    for call in calls.sorted_by(it => it.fan.name) key call.fan.id {
      <li>
        <header><h3>{call.fan.name}</h3>buttons(call)</header>
        <dl>
          for leg in Leg.all { <Trip call={call} leg={leg}/> }
          for pickup in call.new_pickups {
            <dt class="pickup">"Pickup time for {pickup.name}"</dt>
            <Change was={clock.full_text(pickup.was)} now={clock.full_text(pickup.now)}/>
          }
          for address in call.new_addresses() {
            <dt class="address">"Pickup address for {address.name}"</dt>
            <Change was={address_text(address.was)} now={address_text(address.now)}/>
          }
        </dl>
      </li>
    }
  </ul>
}

// Even a few minutes' delay is shown, since Told records the new time.
view Trip(call: Call, leg: Leg) {
  (was, now) = (copy call.told.seat(leg), copy call.now.seat(leg))

  if was is none and not call.fan.wants(leg) { return }

  was_text = was.map(seat => news.seat_text(call.fan.id, leg, seat)) else "No seat"
  now_text = now.map(seat => news.seat_text(call.fan.id, leg, seat))
    else if call.fan.wants(leg) { "No seat" } else { "Not making this trip" }

  <dt>{leg.label}</dt>
  if is_another_trip(was, now) or was_text != now_text {
    <Change was={was_text} now={now_text}/>
  } else {
    <dd><small>"Still"</small>" "<span>{now_text}</span></dd>
  }
}

view Change(was: Str, now: Str) {
  <dd class="was"><small>"Was"</small>" "<span>{was}</span></dd>
  <dd class="now"><small>"Now"</small>" "<span>{now}</span></dd>
}

fn address_text(address: Str) -> Text {
  if address.is_empty() { "No address" } else { address }
}
