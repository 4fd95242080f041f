// Times are whole minutes since the start of match day. One that's worked out can be negative, or
// past midnight.
import time

pub const minutes_a_day = 24 * 60

pub type TimeOfDay = Int where 0 <= it < minutes_a_day

pub fn text(minute: Int) -> Text {
  of_day = minute.floor_mod(minutes_a_day)
  "{(of_day / 60).zero_pad(2)}:{(of_day % 60).zero_pad(2)}"
}

// The same, with the day if it isn't match day.
pub fn full_text(minute: Int) -> Text {
  match minute.floor_div(minutes_a_day) {
    0 => text(minute)
    1 => "{text(minute)} next day"
    -1 => "{text(minute)} the day before"
    days if days > 0 => "{text(minute)} {days} days later"
    days => "{text(minute)} {-days} days before"
  }
}

pub fn to_field(minute: Int) -> time.TimeOfDay {
  time.TimeOfDay.from_ms_since_midnight(minute.floor_mod(minutes_a_day) * 60_000)
}

pub fn from_field(at: time.TimeOfDay) -> TimeOfDay { at.hour * 60 + at.minute }

expect text(9 * 60 + 5) == "09:05"
expect full_text(minutes_a_day - 1) == "23:59"
expect full_text(minutes_a_day) == "00:00 next day"
expect full_text(-1) == "23:59 the day before"
expect full_text(2 * minutes_a_day + 30) == "00:30 2 days later"
