// People to ring, each with what they were told and what's so now.
import ../rules/arrangements { Call, is_news }
import ../rules/fan { Leg }
import ../rules/news

pub view CallList(calls: [Call], buttons: view(Call)) {
  <ul class="calls">
    for call in calls.sorted_by(it => it.fan.name) key call.fan.id {
      <li>
        <header><h3>{call.fan.name}</h3>buttons(call)</header>
        <dl>
          for leg in Leg.all { <Trip call={call} leg={leg}/> }
        </dl>
      </li>
    }
  </ul>
}

// Even a few minutes' delay is shown, since Told records the new time.
view Trip(call: Call, leg: Leg) {
  (was, now) = (copy call.told.seat(leg), copy call.now.seat(leg))

  if was is none and not call.fan.wants(leg) { return }

  was_text = was.map(seat => news.seat_text(call.fan.id, leg, seat)) else "No seat"
  now_text = now.map(seat => news.seat_text(call.fan.id, leg, seat))
    else if call.fan.wants(leg) { "No seat" } else { "Not making this trip" }

  <dt>{leg.label}</dt>
  if is_news(was, now) or was_text != now_text {
    <dd class="was"><small>"Was"</small>" "<span>{was_text}</span></dd>
    <dd class="now"><small>"Now"</small>" "<span>{now_text}</span></dd>
  } else {
    <dd><small>"Still"</small>" "<span>{now_text}</span></dd>
  }
}
