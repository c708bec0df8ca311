// Items that have come home on a request: what they do to an institution's account, how its replies
// confirm them, and when they don't fit.
import time
import ./adding_up {
  fewest_returned, handed_after, handovers_lose_nothing, held_by, latest_from, reported_through,
  returned_by, said_held_by, said_returned_by, surely_returned,
}
import ./trail { Account, Misfit, PositiveCount, Statement, account_in }

// A handover that counts, with the number of its request.
pub data Handover { request: Int, institution: Int, dated: time.Date, count: PositiveCount }

// A reply of the same day or later already allows for it.
pub fn Handover.is_after(self, reply: time.Date?) -> Bool {
  reply is not some(dated) or @dated > dated
}

// Adds the handovers to accounts that have the statements' figures, and says which don't fit.
pub fn add_handovers(
  as_said: Map<Int, Account>,
  statements: [Statement],
  handovers: [Handover],
) -> (Map<Int, Account>, List<Misfit>) {
  proved require every id: Int { is_as_said(account_in(as_said, id), statements, id) }
  claim every id: Int {
    has_handovers(account_in(result.0, id), account_in(as_said, id), statements, handovers, id)
  }

  claim result.1.is_empty() == every id: Int {
    still_fits(account_in(result.0, id), account_in(as_said, id))
  }

  claim result.0.values().sum(it => it.received - it.passed)
    == as_said.values().sum(it => it.received - it.passed)
  claim if handovers.is_empty() { identical(result.0, as_said) }

  prove every id: Int {
    (said, held, returned) = (
      account_in(as_said, id),
      held_by(statements, handovers, id),
      returned_by(statements, handovers, id),
    )
    returned >= said.returned
      and held + returned >= said.held + said.returned
      and (if handovers.all(it => it.institution != id) {
        held == said.held and returned == said.returned
      })
  } by {
    handovers_lose_nothing(statements, handovers, id)
  }

  var accounts = as_said, misfits = List<Misfit>()
  givers = Set.of(handovers.map(it => it.institution)).keys()
  for done, id in givers {
    invariant every other: Int {
      if givers[done..].has(other) {
        account_in(accounts, other) == account_in(as_said, other)
      } else {
        has_handovers(
          account_in(accounts, other),
          account_in(as_said, other),
          statements,
          handovers,
          other,
        )
      }
    }

    invariant misfits.is_empty() == every other: Int {
      still_fits(account_in(accounts, other), account_in(as_said, other))
    }

    invariant accounts.values().sum(it => it.received - it.passed)
      == as_said.values().sum(it => it.received - it.passed)

    (said, own) = (account_in(as_said, id), handovers.filter(it => it.institution == id))
    account = with_handovers(said, statements.filter(it => it.institution == id), own)
    prove has_handovers(account, said, statements, handovers, id)
    if handover_misfit(id, said, account, own) is some(misfit) { misfits.push(misfit) }
    accounts[id] = account
  }

  (accounts, misfits)
}

spec fn is_as_said(account: Account, statements: [Statement], id: Int) -> Bool {
  account.held == said_held_by(statements, id)
    and account.held_as_of == latest_from(statements, id)?.dated
    and account.returned == said_returned_by(statements, id)
}

// Handovers never take away a return, or leave more to explain.
spec fn has_handovers(
  account: Account,
  said: Account,
  statements: [Statement],
  handovers: [Handover],
  id: Int,
) -> Bool {
  account.received == said.received
    and account.passed == said.passed
    and account.held == held_by(statements, handovers, id)
    and account.returned == returned_by(statements, handovers, id)
    and account.returned >= said.returned
    and account.held + account.returned >= said.held + said.returned
}

spec fn still_fits(account: Account, said: Account) -> Bool {
  claimed = account.held + account.returned
  account.held >= 0
    and (claimed + account.passed <= account.received or claimed == said.held + said.returned)
}

// The account of an institution's own statements, as it is with its own handovers too.
fn with_handovers(said: Account, statements: [Statement], handovers: [Handover]) -> Account {
  claim if said.held_as_of is some(day) { result.held == said.held - handed_after(handovers, day) }
  claim if said.held_as_of is none { result.held == said.held - handovers.sum(it => it.count) }

  Account {
    ..said,
    held: said.held - handovers.sum(it => if it.is_after(said.held_as_of) { it.count } else { 0 }),
    returned: returned_in_all(statements, handovers),
  }
}

// All that one institution has returned, given its own statements and handovers.
fn returned_in_all(statements: [Statement], handovers: [Handover]) -> Int {
  claim result == fewest_returned(statements, handovers)

  (by_date, in_all) = (statements.sorted_by(it => it.dated), handovers.sum(it => it.count))
  prove every day: time.Date {
    reported_through(by_date, day) == reported_through(statements, day)
  }

  var confirmed = 0, new_returns = 0
  for done, statement in by_date {
    invariant confirmed + new_returns == by_date[..done].sum(it => it.figures.returned)
    invariant new_returns >= 0 and in_all + new_returns <= fewest_returned(statements, handovers)
    invariant every it in by_date[..done] {
      surely_returned(by_date[..done], handovers, it.dated) <= in_all + new_returns
    }

    handed_over = handovers.sum(it => if it.dated <= statement.dated { it.count } else { 0 })
    prove handed_over + handed_after(handovers, statement.dated) == in_all
    prove reported_through(by_date[..done + 1], statement.dated)
      == by_date[..done + 1].sum(it => it.figures.returned)
    prove reported_through(by_date[..done + 1], statement.dated)
      <= reported_through(by_date, statement.dated)
    confirms = min(statement.figures.returned, handed_over - confirmed)
    confirmed += confirms
    new_returns += statement.figures.returned - confirms
  }

  in_all + new_returns
}

// What's wrong, if anything, now that these handovers have turned the account `said` into
// `account`.
fn handover_misfit(
  institution: Int,
  said: Account,
  account: Account,
  handovers: [Handover],
) -> Misfit? {
  claim if account.received == said.received and account.passed == said.passed {
    (result is none) == still_fits(account, said)
  }

  if account.held < 0 {
    handed_over = said.held - account.held
    return Misfit {
      cause: :handovers(bringing_last(handed_over, handovers)),
      institution,
      fault: :hands_over_too_many(handed_over, said.held),
    }
  }

  // Those after the latest reply only move items from held to returned, so they aren't among these.
  unconfirmed = said.unexplained() - account.unexplained()
  if account.unexplained() >= 0 or unconfirmed == 0 { return none }
  earlier = handovers.filter(it => not it.is_after(said.held_as_of))
  Misfit {
    cause: :handovers(bringing_last(unconfirmed, earlier)),
    institution,
    fault: :claims_too_many(account),
  }
}

// The handovers that brought the last `count` items, newest first.
fn bringing_last(count: Int, handovers: [Handover]) -> List<Handover> {
  var found = List<Handover>(), left = count
  for handover in reverse handovers.sorted_by(it => it.dated) {
    if left <= 0 { break }
    found.push(handover)
    left -= handover.count
  }

  found
}
