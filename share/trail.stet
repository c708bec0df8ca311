// The arithmetic of a trail. All of a collection's items start at one institution, unexplained, and
// the replies and handovers that are counted explain them or move them on. The server uses this to
// accept or refuse a change, and the page uses it for every figure that it shows.
import time
import ./adding_up {
  add_up, is_trail_of, latest_from, moved_from, moved_to, moves_in, moves_of, said_held_by,
  said_returned_by,
}
import ./handovers { Handover, add_handovers }
import ./supply { Supply }

// The upper limit is far beyond any real collection, and keeps sums from overflowing.
pub type Count = Int where 0 <= it <= 99_999_999, "Enter a whole number from 0 to 99,999,999."
pub type PositiveCount = Count where it >= 1, "Enter a count of at least 1."
pub type Year = Int where 1492 <= it <= 9999, "Enter a year, such as 1931."

pub data Transfer { to: Int, count: PositiveCount, year: Year? = none }

// `held` is all that the institution holds now. The returns and transfers are those that no earlier
// reply has reported.
pub data Figures { held: Count = 0, returned: Count = 0, transfers: List<Transfer> = [] }

pub fn Figures.passed(self) -> Int { @transfers.sum(transfer => transfer.count) }

// One reply's figures, with who gave them and when.
pub data Statement { reply: Int, institution: Int, dated: time.Date, figures: Figures }

pub fn Statement.passes_to_itself(self) -> Bool {
  @figures.transfers.any(it => it.to == @institution)
}

pub data Move { reply: Int, from: Int, transfer: Transfer }

pub fn Statement.moves(self) -> List<Move> {
  claim result == moves_of(self)

  @figures.transfers.map(transfer => Move { reply: @reply, from: @institution, transfer })
}

// What has become of the items that reached one institution.
pub data Account {
  received: Int = 0,
  held: Int = 0,
  returned: Int = 0,
  passed: Int = 0,
  held_as_of: time.Date? = none,
}

pub fn Account.unexplained(self) -> Int { @received - @held - @returned - @passed }

// An old letter may be logged after a newer one, and then doesn't say what's held now.
pub fn Account.has_later_word(self, dated: time.Date) -> Bool {
  @held_as_of is some(latest) and latest > dated
}

// The account as it would be with these figures. If they don't fit, its unexplained is below zero.
fn Account.with_figures(self, dated: time.Date, figures: Figures) -> Account {
  is_outdated = @has_later_word(dated)
  Account {
    received: @received,
    held: if is_outdated { @held } else { figures.held },
    returned: @returned + figures.returned,
    passed: @passed + figures.passed(),
    held_as_of: if is_outdated { @held_as_of } else { dated },
  }
}

pub data Totals { held: Int, returned: Int, unexplained: Int }

// Only this module can make or change a Trail, so its claims hold for every one that's shown.
pub type Trail {
  pub readonly original: PositiveCount,
  pub readonly first: Int,
  pub readonly accounts: Map<Int, Account>,  // by institution
  pub readonly moves: List<Move>,
}
  // No institution passes on, holds or returns more than it received.
  claim every _, it in @accounts {
    it.held >= 0
      and it.returned >= 0
      and it.passed >= 0
      and it.held + it.returned + it.passed <= it.received
  }
  // No item is lost or made up along the way.
  claim @accounts.values().sum(it => it.received - it.passed) == @original
  // An institution has received and passed on just what the moves say.
  claim every id: Int {
    (@accounts.get(id)?.received else 0)
        == (if id == @first { @original } else { 0 }) + moved_to(@moves, id)
      and (@accounts.get(id)?.passed else 0) == moved_from(@moves, id)
  }

spec fn returns(statements: [Statement]) -> Int { statements.sum(it => it.figures.returned) }
spec fn Trail.returned(self) -> Int { @accounts.values().sum(it => it.returned) }

pub fn Trail.account(self, institution: Int) -> Account { account_in(@accounts, institution) }

pub fn Trail.totals(self) -> Totals {
  claim result.returned == @returned()
  claim result.held == @accounts.values().sum(it => it.held)
  claim result.unexplained == @accounts.values().sum(it => it.unexplained())
  claim result.held + result.returned + result.unexplained == @original
  claim result.held >= 0 and result.returned >= 0 and result.unexplained >= 0

  accounts = @accounts.values()
  Totals {
    held: accounts.sum(it => it.held),
    returned: accounts.sum(it => it.returned),
    unexplained: accounts.sum(it => it.unexplained()),
  }
}

// The institutions that any items have reached.
pub fn Trail.stops(self) -> List<Int> { @accounts.keys().filter(id => @account(id).received > 0) }

// The institutions that have items to explain, each with how many.
pub fn Trail.shortfalls(self) -> List<(Int, Int)> {
  claim every id, it in @accounts {
    if it.held + it.returned + it.passed < it.received {
      result.has((id, it.received - it.held - it.returned - it.passed))
    }
  }

  claim every found in result { found.1 > 0 and found.1 == @account(found.0).unexplained() }
  claim every id: Int {
    result.count(found => found.0 == id) == Int(@account(id).unexplained() > 0)
  }

  claim result.sum(found => found.1) == @totals().unexplained

  all = @accounts.map((id, it) => (id, it.unexplained()))
  prove all.map(found => found.1) == @accounts.values().map(it => it.unexplained())
  prove all.filter(found => found.1 > 0).sum(found => found.1) == all.sum(found => found.1)
  all.filter(found => found.1 > 0)
}

// How a reply or a handover breaks each of the three rules in adding_up.stet.
pub type Fault =
  | claims_too_many(Account)
  | hands_over_too_many(handed_over: Int, held: Int)
  | held_too_many(held: Count, received: Int)
  | passes_too_soon(passed: Count, received: Int)

pub type Cause = reply(Int) | handovers(List<Handover>)
pub data Misfit { cause: Cause, institution: Int, fault: Fault }
pub data DoesNotAddUp { misfits: List<Misfit> } where not misfits.is_empty()

// The statements are in the order that they were logged. They're judged all together, since what
// one says may rest on another that rests on it, as with a loan that came back.
pub fn trace(
  original: PositiveCount,
  first: Int,
  statements: [Statement],
  handovers: [Handover],
) -> Trail {
  claim succeeds == add_up(original, first, statements, handovers)
  claim if succeeds { is_trail_of(result, original, first, statements, handovers) }
  claim if succeeds and handovers.is_empty() { result.returned() == returns(statements) }

  supply = Supply.of(original, first, statements)
  (as_said, overdrawn) = add_figures(supply.receipts(), statements)
  (accounts, handover_misfits) = add_handovers(as_said, statements, handovers)
  misfits = overdrawn.map(it => it.misfit(:claims_too_many(account_in(as_said, it.institution))))
    + overstated_holdings(as_said, statements)
    + supply.waiting.map(move => Misfit {
      cause: :reply(move.reply),
      institution: move.from,
      fault: :passes_too_soon(move.transfer.count, supply.received(move.from)),
    })
    + handover_misfits

  if not misfits.is_empty() { fail DoesNotAddUp { misfits } }
  prove every id, it in accounts { it == account_in(accounts, id) and it.unexplained() >= 0 }
  prove is_permutation(supply.made, moves_in(statements))
  Trail { original, first, accounts, moves: supply.made }
}

fn Statement.misfit(self, take fault: Fault) -> Misfit {
  Misfit { cause: :reply(@reply), institution: @institution, fault }
}

fn overstated_holdings(accounts: Map<Int, Account>, statements: [Statement]) -> List<Misfit> {
  claim result.is_empty() == every it in statements {
    it.figures.held <= account_in(accounts, it.institution).received
  }

  statements.filter_map(it => {
    received = account_in(accounts, it.institution).received
    if it.figures.held <= received { return none }
    it.misfit(:held_too_many(it.figures.held, received))
  })
}

// One institution's account as these give it, whether or not they add up.
pub fn claimed_account(
  original: PositiveCount,
  first: Int,
  statements: [Statement],
  handovers: [Handover],
  institution: Int,
) -> Account {
  (as_said, _) = add_figures(Supply.of(original, first, statements).receipts(), statements)
  (accounts, _) = add_handovers(as_said, statements, handovers)
  account_in(accounts, institution)
}

pub fn account_in(accounts: Map<Int, Account>, id: Int) -> Account {
  accounts.get(id) else Account {}
}

// Adds each statement to its writer's account. Also returns those that left an account overdrawn,
// unless the later ones put that right.
fn add_figures(
  take accounts: Map<Int, Account>,
  statements: [Statement],
) -> (Map<Int, Account>, List<Statement>) {
  proved require every _, it in accounts {
    it == Account { received: it.received } and it.received >= 0
  }

  claim has_figures(result.0, old accounts, statements)
  claim every _, it in result.0 { it.held >= 0 and it.returned >= 0 and it.passed >= 0 }
  claim result.1.is_empty() == every id: Int { account_in(result.0, id).unexplained() >= 0 }

  var overdrawn = List<Statement>()
  for done, statement in statements {
    invariant has_figures(accounts, old accounts, statements[..done])
    invariant every id: Int {
      account_in(accounts, id).unexplained() >= 0 or overdrawn.any(it => it.institution == id)
    }

    id = statement.institution
    account = account_in(accounts, id).with_figures(statement.dated, statement.figures)
    if account.unexplained() < 0 { overdrawn.push(statement) }
    accounts[id] = account
  }

  still_overdrawn = overdrawn.filter(it => account_in(accounts, it.institution).unexplained() < 0)
  (accounts, still_overdrawn)
}

// The accounts are the receipts, with just these statements' figures added.
spec fn has_figures(
  accounts: Map<Int, Account>,
  receipts: Map<Int, Account>,
  statements: [Statement],
) -> Bool {
  each_is_right = every id: Int {
    it = account_in(accounts, id)
    it.received == account_in(receipts, id).received
      and it.held == said_held_by(statements, id)
      and it.held_as_of == latest_from(statements, id)?.dated
      and it.returned == said_returned_by(statements, id)
      and it.passed == moved_from(moves_in(statements), id)
  }

  each_is_right
    and accounts.values().sum(it => it.returned) == returns(statements)
    and accounts.values().sum(it => it.received - it.passed)
      == receipts.values().sum(it => it.received)
        - moves_in(statements).sum(it => it.transfer.count)
}
