// The dates that people put on letters.
import calls
import time

// The server doesn't know the office's time zone, so it allows any date that has begun somewhere.
pub fn check_possible(dated: time.Date, now: Moment) {
  if dated.year < 1492 {
    fail calls.invalid("That date is too early. Check its year.", field: "dated")
  }

  if dated > time.date(now + 14h) {
    fail calls.invalid("That date hasn't come yet.", field: "dated")
  }
}
