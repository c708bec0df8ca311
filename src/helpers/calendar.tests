// Dates in a scene. Unless it sets one, a scene starts on 1 March 2027, just after 09:00 UTC.
import time
import server/scenarios { move_clock }

pub fn day(text: Str) -> time.Date { time.Date.parse(text) else panic("not a date") }

// Moves the clock to that date in UTC, at the same time of day. No time passes.
pub fn set_date(text: Str) {
  move_clock(24h * (Int(day(text).day_number()) - time.date(Clock.now()).day_number()))
  expect time.date(Clock.now()) == day(text)
}
