// Items that have come home on a request, and how an institution's replies confirm them.
import time
import ./adding_up { fewest_returned, handed_after, reported_through, surely_returned }
import ./trail { PositiveCount, Statement }

// A handover that counts, with the number of its request.
pub data Handover { request: Int, institution: Int, dated: time.Date, count: PositiveCount }

// A reply of the same day or later already allows for it.
pub fn Handover.is_after(self, reply: time.Date?) -> Bool {
  reply is not some(dated) or @dated > dated
}

// All that one institution has returned, given its own statements and handovers.
pub fn returned_in_all(statements: [Statement], handovers: [Handover]) -> Int {
  claim result == fewest_returned(statements, handovers)

  (by_date, in_all) = (statements.sorted_by(it => it.dated), handovers.sum(it => it.count))
  prove every day: time.Date {
    reported_through(by_date, day) == reported_through(statements, day)
  }

  var confirmed = 0, new_returns = 0
  for done, statement in by_date {
    invariant confirmed + new_returns == by_date[..done].sum(it => it.figures.returned)
    invariant new_returns >= 0 and in_all + new_returns <= fewest_returned(statements, handovers)
    invariant every it in by_date[..done] {
      surely_returned(by_date[..done], handovers, it.dated) <= in_all + new_returns
    }

    handed_over = handovers.sum(it => if it.dated <= statement.dated { it.count } else { 0 })
    prove handed_over + handed_after(handovers, statement.dated) == in_all
    prove reported_through(by_date[..done + 1], statement.dated)
      == by_date[..done + 1].sum(it => it.figures.returned)
    prove reported_through(by_date[..done + 1], statement.dated)
      <= reported_through(by_date, statement.dated)
    confirms = min(statement.figures.returned, handed_over - confirmed)
    confirmed += confirms
    new_returns += statement.figures.returned - confirms
  }

  in_all + new_returns
}

// The handovers that brought the last `count` items, newest first.
pub fn bringing_last(count: Int, handovers: [Handover]) -> List<Handover> {
  var found = List<Handover>(), left = count
  for handover in reverse handovers.sorted_by(it => it.dated) {
    if left <= 0 { break }
    found.push(handover)
    left -= handover.count
  }

  found
}
