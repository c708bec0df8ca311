// The arithmetic of a trail. All of a collection's items start at one institution, unexplained, and
// the replies and handovers that are counted explain them or move them on. The server uses this to
// accept or refuse a change, and the page uses it for every figure that it shows.
import time
import ./adding_up {
  add_up, fewest_returned, handed_after, handovers_lose_nothing, held_by, is_trail_of, latest_from,
  moved_from, moved_to, moves_in, moves_of, returned_by, said_held_by, said_returned_by,
}
import ./handovers { Handover, bringing_last, returned_in_all }
import ./supply { Supply }

// The upper limit is far beyond any real collection, and keeps sums from overflowing.
pub type Count = Int where 0 <= it <= 99_999_999, "Enter a whole number from 0 to 99,999,999."
pub type PositiveCount = Count where it >= 1, "Enter a count of at least 1."
pub type Year = Int where 1492 <= it <= 9999, "Enter a year, such as 1931."

pub data Transfer { to: Int, count: PositiveCount, year: Year? = none }

// `held` is all that the institution holds now. The returns and transfers are those that no earlier
// reply has reported.
pub data Figures { held: Count = 0, returned: Count = 0, transfers: List<Transfer> = [] }

pub fn Figures.passed(self) -> Int { @transfers.sum(transfer => transfer.count) }

// One reply's figures, with who gave them and when.
pub data Statement { reply: Int, institution: Int, dated: time.Date, figures: Figures }

pub fn Statement.passes_to_itself(self) -> Bool {
  @figures.transfers.any(it => it.to == @institution)
}

pub data Move { reply: Int, from: Int, transfer: Transfer }

pub fn Statement.moves(self) -> List<Move> {
  claim result == moves_of(self)

  @figures.transfers.map(transfer => Move { reply: @reply, from: @institution, transfer })
}

// What has become of the items that reached one institution.
pub data Account {
  received: Int = 0,
  held: Int = 0,
  returned: Int = 0,
  passed: Int = 0,
  held_as_of: time.Date? = none,
}

pub fn Account.unexplained(self) -> Int { @received - @held - @returned - @passed }

// An old letter may be logged after a newer one, and then doesn't say what's held now.
pub fn Account.has_later_word(self, dated: time.Date) -> Bool {
  @held_as_of is some(latest) and latest > dated
}

// The account as it would be with these figures. If they don't fit, its unexplained is below zero.
fn Account.with_figures(self, dated: time.Date, figures: Figures) -> Account {
  is_outdated = @has_later_word(dated)
  Account {
    received: @received,
    held: if is_outdated { @held } else { figures.held },
    returned: @returned + figures.returned,
    passed: @passed + figures.passed(),
    held_as_of: if is_outdated { @held_as_of } else { dated },
  }
}

// The account of an institution's own statements, as it is with its own handovers too.
fn Account.with_handovers(self, statements: [Statement], handovers: [Handover]) -> Account {
  claim if @held_as_of is some(day) { result.held == @held - handed_after(handovers, day) }
  claim if @held_as_of is none { result.held == @held - handovers.sum(it => it.count) }

  Account {
    ..self,
    held: @held - handovers.sum(it => if it.is_after(@held_as_of) { it.count } else { 0 }),
    returned: returned_in_all(statements, handovers),
  }
}

pub data Totals { held: Int, returned: Int, unexplained: Int }

// Only this module can make or change a Trail, so its claims hold for every one that's shown.
pub type Trail {
  pub readonly original: PositiveCount,
  pub readonly first: Int,
  pub readonly accounts: Map<Int, Account>,  // by institution
  pub readonly moves: List<Move>,
}
  // No institution passes on, holds or returns more than it received.
  claim every _, it in @accounts {
    it.held >= 0
      and it.returned >= 0
      and it.passed >= 0
      and it.held + it.returned + it.passed <= it.received
  }
  // No item is lost or made up along the way.
  claim @accounts.values().sum(it => it.received - it.passed) == @original
  // An institution has received and passed on just what the moves say.
  claim every id: Int {
    (@accounts.get(id)?.received else 0)
        == (if id == @first { @original } else { 0 }) + moved_to(@moves, id)
      and (@accounts.get(id)?.passed else 0) == moved_from(@moves, id)
  }

spec fn returns(statements: [Statement]) -> Int { statements.sum(it => it.figures.returned) }
spec fn Trail.returned(self) -> Int { @accounts.values().sum(it => it.returned) }

pub fn Trail.account(self, institution: Int) -> Account { account_in(@accounts, institution) }

pub fn Trail.totals(self) -> Totals {
  claim result.returned == @returned()
  claim result.held == @accounts.values().sum(it => it.held)
  claim result.unexplained == @accounts.values().sum(it => it.unexplained())
  claim result.held + result.returned + result.unexplained == @original
  claim result.held >= 0 and result.returned >= 0 and result.unexplained >= 0

  accounts = @accounts.values()
  Totals {
    held: accounts.sum(it => it.held),
    returned: accounts.sum(it => it.returned),
    unexplained: accounts.sum(it => it.unexplained()),
  }
}

// The institutions that any items have reached.
pub fn Trail.stops(self) -> List<Int> { @accounts.keys().filter(id => @account(id).received > 0) }

// The institutions that have items to explain, each with how many.
pub fn Trail.shortfalls(self) -> List<(Int, Int)> {
  claim every id, it in @accounts {
    if it.held + it.returned + it.passed < it.received {
      result.has((id, it.received - it.held - it.returned - it.passed))
    }
  }

  claim every found in result { found.1 > 0 and found.1 == @account(found.0).unexplained() }
  claim every id: Int {
    result.count(found => found.0 == id) == Int(@account(id).unexplained() > 0)
  }

  claim result.sum(found => found.1) == @totals().unexplained

  all = @accounts.map((id, it) => (id, it.unexplained()))
  prove all.map(found => found.1) == @accounts.values().map(it => it.unexplained())
  prove all.filter(found => found.1 > 0).sum(found => found.1) == all.sum(found => found.1)
  all.filter(found => found.1 > 0)
}

// How a reply or a handover breaks each of the three rules in adding_up.stet.
pub type Fault =
  | claims_too_many(Account)
  | hands_over_too_many(handed_over: Int, held: Int)
  | held_too_many(held: Count, received: Int)
  | passes_too_soon(passed: Count, received: Int)

pub type Cause = reply(Int) | handovers(List<Handover>)
pub data Misfit { cause: Cause, institution: Int, fault: Fault }
pub data DoesNotAddUp { misfits: List<Misfit> } where not misfits.is_empty()

// The statements are in the order that they were logged. They're judged all together, since what
// one says may rest on another that rests on it, as with a loan that came back.
pub fn trace(
  original: PositiveCount,
  first: Int,
  statements: [Statement],
  handovers: [Handover],
) -> Trail {
  claim succeeds == add_up(original, first, statements, handovers)
  claim if succeeds { is_trail_of(result, original, first, statements, handovers) }
  claim if succeeds and handovers.is_empty() { result.returned() == returns(statements) }

  supply = Supply.of(original, first, statements)
  (as_said, overdrawn) = add_figures(supply.receipts(), statements)
  (accounts, handover_misfits) = add_handovers(as_said, statements, handovers)
  misfits = overdrawn.map(it => it.misfit(:claims_too_many(account_in(as_said, it.institution))))
    + overstated_holdings(as_said, statements)
    + supply.waiting.map(move => Misfit {
      cause: :reply(move.reply),
      institution: move.from,
      fault: :passes_too_soon(move.transfer.count, supply.received(move.from)),
    })
    + handover_misfits

  if not misfits.is_empty() { fail DoesNotAddUp { misfits } }
  prove every id, it in accounts { it == account_in(accounts, id) and it.unexplained() >= 0 }
  prove is_permutation(supply.made, moves_in(statements))
  Trail { original, first, accounts, moves: supply.made }
}

fn Statement.misfit(self, take fault: Fault) -> Misfit {
  Misfit { cause: :reply(@reply), institution: @institution, fault }
}

fn overstated_holdings(accounts: Map<Int, Account>, statements: [Statement]) -> List<Misfit> {
  claim result.is_empty() == every it in statements {
    it.figures.held <= account_in(accounts, it.institution).received
  }

  statements.filter_map(it => {
    received = account_in(accounts, it.institution).received
    if it.figures.held <= received { return none }
    it.misfit(:held_too_many(it.figures.held, received))
  })
}

// One institution's account as these give it, whether or not they add up.
pub fn claimed_account(
  original: PositiveCount,
  first: Int,
  statements: [Statement],
  handovers: [Handover],
  institution: Int,
) -> Account {
  (as_said, _) = add_figures(Supply.of(original, first, statements).receipts(), statements)
  (accounts, _) = add_handovers(as_said, statements, handovers)
  account_in(accounts, institution)
}

fn account_in(accounts: Map<Int, Account>, id: Int) -> Account { accounts.get(id) else Account {} }

// Adds each statement to its writer's account. Also returns those that left an account overdrawn,
// unless the later ones put that right.
fn add_figures(
  take accounts: Map<Int, Account>,
  statements: [Statement],
) -> (Map<Int, Account>, List<Statement>) {
  proved require every _, it in accounts {
    it == Account { received: it.received } and it.received >= 0
  }

  claim has_figures(result.0, old accounts, statements)
  claim every _, it in result.0 { it.held >= 0 and it.returned >= 0 and it.passed >= 0 }
  claim result.1.is_empty() == every id: Int { account_in(result.0, id).unexplained() >= 0 }

  var overdrawn = List<Statement>()
  for done, statement in statements {
    invariant has_figures(accounts, old accounts, statements[..done])
    invariant every id: Int {
      account_in(accounts, id).unexplained() >= 0 or overdrawn.any(it => it.institution == id)
    }

    id = statement.institution
    account = account_in(accounts, id).with_figures(statement.dated, statement.figures)
    if account.unexplained() < 0 { overdrawn.push(statement) }
    accounts[id] = account
  }

  still_overdrawn = overdrawn.filter(it => account_in(accounts, it.institution).unexplained() < 0)
  (accounts, still_overdrawn)
}

// The accounts are the receipts, with just these statements' figures added.
spec fn has_figures(
  accounts: Map<Int, Account>,
  receipts: Map<Int, Account>,
  statements: [Statement],
) -> Bool {
  each_is_right = every id: Int {
    it = account_in(accounts, id)
    it.received == account_in(receipts, id).received
      and it.held == said_held_by(statements, id)
      and it.held_as_of == latest_from(statements, id)?.dated
      and it.returned == said_returned_by(statements, id)
      and it.passed == moved_from(moves_in(statements), id)
  }

  each_is_right
    and accounts.values().sum(it => it.returned) == returns(statements)
    and accounts.values().sum(it => it.received - it.passed)
      == receipts.values().sum(it => it.received)
        - moves_in(statements).sum(it => it.transfer.count)
}

// Adds the handovers to accounts that have the statements' figures, and says which don't fit.
fn add_handovers(
  as_said: Map<Int, Account>,
  statements: [Statement],
  handovers: [Handover],
) -> (Map<Int, Account>, List<Misfit>) {
  proved require every id: Int { is_as_said(account_in(as_said, id), statements, id) }
  claim every id: Int {
    has_handovers(account_in(result.0, id), account_in(as_said, id), statements, handovers, id)
  }

  claim result.1.is_empty() == every id: Int {
    still_fits(account_in(result.0, id), account_in(as_said, id))
  }

  claim result.0.values().sum(it => it.received - it.passed)
    == as_said.values().sum(it => it.received - it.passed)
  claim if handovers.is_empty() { identical(result.0, as_said) }

  prove every id: Int {
    (said, held, returned) = (
      account_in(as_said, id),
      held_by(statements, handovers, id),
      returned_by(statements, handovers, id),
    )
    returned >= said.returned
      and held + returned >= said.held + said.returned
      and (if handovers.all(it => it.institution != id) {
        held == said.held and returned == said.returned
      })
  } by {
    handovers_lose_nothing(statements, handovers, id)
  }

  var accounts = as_said, misfits = List<Misfit>()
  givers = Set.of(handovers.map(it => it.institution)).keys()
  for done, id in givers {
    invariant every other: Int {
      if givers[done..].has(other) {
        account_in(accounts, other) == account_in(as_said, other)
      } else {
        has_handovers(
          account_in(accounts, other),
          account_in(as_said, other),
          statements,
          handovers,
          other,
        )
      }
    }

    invariant misfits.is_empty() == every other: Int {
      still_fits(account_in(accounts, other), account_in(as_said, other))
    }

    invariant accounts.values().sum(it => it.received - it.passed)
      == as_said.values().sum(it => it.received - it.passed)

    (said, own) = (account_in(as_said, id), handovers.filter(it => it.institution == id))
    account = said.with_handovers(statements.filter(it => it.institution == id), own)
    prove has_handovers(account, said, statements, handovers, id)
    if handover_misfit(id, said, account, own) is some(misfit) { misfits.push(misfit) }
    accounts[id] = account
  }

  (accounts, misfits)
}

spec fn is_as_said(account: Account, statements: [Statement], id: Int) -> Bool {
  account.held == said_held_by(statements, id)
    and account.held_as_of == latest_from(statements, id)?.dated
    and account.returned == said_returned_by(statements, id)
}

// Handovers never take away a return, or leave more to explain.
spec fn has_handovers(
  account: Account,
  said: Account,
  statements: [Statement],
  handovers: [Handover],
  id: Int,
) -> Bool {
  account.received == said.received
    and account.passed == said.passed
    and account.held == held_by(statements, handovers, id)
    and account.returned == returned_by(statements, handovers, id)
    and account.returned >= said.returned
    and account.held + account.returned >= said.held + said.returned
}

spec fn still_fits(account: Account, said: Account) -> Bool {
  claimed = account.held + account.returned
  account.held >= 0
    and (claimed + account.passed <= account.received or claimed == said.held + said.returned)
}

// What's wrong, if anything, now that these handovers have turned the account `said` into
// `account`.
fn handover_misfit(
  institution: Int,
  said: Account,
  account: Account,
  handovers: [Handover],
) -> Misfit? {
  claim if account.received == said.received and account.passed == said.passed {
    (result is none) == still_fits(account, said)
  }

  if account.held < 0 {
    handed_over = said.held - account.held
    return Misfit {
      cause: :handovers(bringing_last(handed_over, handovers)),
      institution,
      fault: :hands_over_too_many(handed_over, said.held),
    }
  }

  // Those after the latest reply only move items from held to returned, so they aren't among these.
  unconfirmed = said.unexplained() - account.unexplained()
  if account.unexplained() >= 0 or unconfirmed == 0 { return none }
  earlier = handovers.filter(it => not it.is_after(said.held_as_of))
  Misfit {
    cause: :handovers(bringing_last(unconfirmed, earlier)),
    institution,
    fault: :claims_too_many(account),
  }
}
