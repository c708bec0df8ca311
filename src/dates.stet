// The dates and years that people put on letters, replies and old records.
import calls
import time
import ../share/reply_form { ReplyForm }

// The server doesn't know the office's time zone, so it allows any date that has begun somewhere.
fn latest_date(now: Moment) -> time.Date { time.date(now + 14h) }

pub fn check_possible(dated: time.Date, now: Moment) {
  if dated.year < 1492 {
    fail calls.invalid("That date is too early. Check its year.", field: "dated")
  }

  if dated > latest_date(now) {
    fail calls.invalid("That date hasn't come yet.", field: "dated")
  }
}

pub fn check_year(year: Int?, now: Moment) {
  if year is some(known) and known > latest_date(now).year {
    fail calls.invalid("The year {known} hasn't come yet.", field: "year")
  }
}

// Checks a reply's date, and that it reports no transfer from a later year.
pub fn check_reply(reply: ReplyForm, now: Moment) {
  check_possible(reply.dated, now)
  for i, transfer in reply.figures?.transfers else [] {
    if transfer.year is some(year) and year > reply.dated.year {
      fail calls.invalid(
        "{year} is later than the reply's year, {reply.dated.year}.",
        field: "figures.transfers[{i}].year",
      )
    }
  }
}
