// The arithmetic of a trail. All of a collection's items start at one institution, unexplained, and
// each reply that's counted explains some of them or moves them on. The server uses this to accept
// or refuse a reply, and the page uses it for every figure that it shows.
import time

// The upper limit is far beyond any real collection, and keeps sums from overflowing.
pub type Count = Int where 0 <= it <= 99_999_999, "Enter a whole number from 0 to 99,999,999."
pub type PositiveCount = Count where it >= 1, "Enter a count of at least 1."
pub type Year = Int where 1492 <= it <= 9999, "Enter a year, such as 1931."

pub data Transfer { to: Int, count: PositiveCount, year: Year? = none }

// `held` is all that the institution holds now. The returns and transfers are those that no earlier
// reply has reported.
pub data Figures { held: Count = 0, returned: Count = 0, transfers: List<Transfer> = [] }

pub fn Figures.passed(self) -> Int { @transfers.sum(transfer => transfer.count) }

// One reply's figures, with who gave them and when.
pub data Statement { reply: Int, institution: Int, dated: time.Date, figures: Figures }

// What has become of the items that reached one institution.
pub data Account {
  received: Int = 0,
  held: Int = 0,
  returned: Int = 0,
  passed: Int = 0,
  held_as_of: time.Date? = none,
}

pub fn Account.unexplained(self) -> Int { @received - @held - @returned - @passed }

// An old letter may be logged after a newer one, and then doesn't say what's held now.
pub fn Account.has_later_word(self, dated: time.Date) -> Bool {
  @held_as_of is some(latest) and latest > dated
}

// The account as it would be with these figures. If they don't fit, its unexplained is below zero.
pub fn Account.with_figures(self, dated: time.Date, figures: Figures) -> Account {
  is_outdated = @has_later_word(dated)
  Account {
    received: @received,
    held: if is_outdated { @held } else { figures.held },
    returned: @returned + figures.returned,
    passed: @passed + figures.passed(),
    held_as_of: if is_outdated { @held_as_of } else { dated },
  }
}

pub data Move { from: Int, transfer: Transfer }
pub data Totals { held: Int, returned: Int, unexplained: Int }

// Only this module can make or change a Trail, so its claims hold for every one that's shown.
pub type Trail {
  pub readonly original: PositiveCount,
  pub readonly first: Int,
  pub readonly accounts: Map<Int, Account>,  // by institution
  pub readonly moves: List<Move> = [],
}
  // No institution passes on, holds or returns more than it received.
  claim every _, it in @accounts {
    it.held >= 0
      and it.returned >= 0
      and it.passed >= 0
      and it.held + it.returned + it.passed <= it.received
  }
  // No item is lost or made up along the way.
  claim @accounts.values().sum(it => it.received - it.passed) == @original
  // An institution has received and passed on just what the moves say.
  claim every id: Int {
    (@accounts.get(id)?.received else 0)
        == (if id == @first { @original } else { 0 }) + moved_to(@moves, id)
      and (@accounts.get(id)?.passed else 0) == moved_from(@moves, id)
  }

spec fn moved_to(moves: [Move], id: Int) -> Int {
  moves.sum(move => if move.transfer.to == id { move.transfer.count } else { 0 })
}

spec fn moved_from(moves: [Move], id: Int) -> Int {
  moves.sum(move => if move.from == id { move.transfer.count } else { 0 })
}

spec fn returns(statements: [Statement]) -> Int { statements.sum(it => it.figures.returned) }
spec fn Trail.returned(self) -> Int { @accounts.values().sum(it => it.returned) }

fn Trail.new(original: PositiveCount, first: Int) -> Trail {
  var accounts = Map<Int, Account>()
  accounts[first] = Account { received: original }
  Trail { original, first, accounts }
}

pub fn Trail.account(self, institution: Int) -> Account {
  @accounts.get(institution) else Account {}
}

pub fn Trail.totals(self) -> Totals {
  claim result.returned == @returned()
  claim result.held + result.returned + result.unexplained == @original
  claim result.held >= 0 and result.returned >= 0 and result.unexplained >= 0

  accounts = @accounts.values()
  Totals {
    held: accounts.sum(it => it.held),
    returned: accounts.sum(it => it.returned),
    unexplained: accounts.sum(it => it.unexplained()),
  }
}

// The institutions that any items have reached.
pub fn Trail.stops(self) -> List<Int> { @accounts.keys().filter(id => @account(id).received > 0) }

// The institutions that have items to explain, each with how many.
pub fn Trail.shortfalls(self) -> List<(Int, Int)> {
  claim every id, it in @accounts {
    if it.held + it.returned + it.passed < it.received {
      result.has((id, it.received - it.held - it.returned - it.passed))
    }
  }

  claim every found in result { found.1 > 0 and found.1 == @account(found.0).unexplained() }
  claim result.sum(found => found.1) == @totals().unexplained

  all = @accounts.map((id, it) => (id, it.unexplained()))
  all.filter(found => found.1 > 0)
}

// A reply can only speak of items that have reached its writer already. So a loop of transfers
// can't supply itself.
pub fn Trail.fits(self, statement: Statement) -> Bool {
  spec so_far = @accounts.get(statement.institution) else Account {}
  spec figures = statement.figures
  spec is_newest = not (so_far.held_as_of is some(latest) and statement.dated < latest)
  claim result
    == ((if is_newest { figures.held } else { so_far.held })
        + so_far.returned
        + figures.returned
        + so_far.passed
        + figures.transfers.sum(it => it.count)
      <= so_far.received)

  @account(statement.institution).with_figures(statement.dated, statement.figures).unexplained()
    >= 0
}

fn Trail.count(edit self, statement: Statement) {
  proved require @fits(statement)
  claim @returned() == (old self).returned() + statement.figures.returned
  claim @original == old @original and @first == old @first

  Statement { institution: from, dated, figures, .. } = statement
  before = @account(from)
  @accounts[from] = Account { ..before.with_figures(dated, figures), passed: before.passed }
  for done, transfer in figures.transfers {
    invariant @account(from).unexplained()
      >= figures.passed() - figures.transfers[..done].sum(it => it.count)

    @pass_on(from, transfer)
  }
}

fn Trail.pass_on(edit self, from: Int, transfer: Transfer) {
  proved require transfer.count <= @account(from).unexplained()
  claim @returned() == (old self).returned()
  claim @original == old @original and @first == old @first
  claim @account(from).unexplained() >= (old self).account(from).unexplained() - transfer.count

  @accounts.get_or_insert(from, Account {}).passed += transfer.count
  @accounts.get_or_insert(transfer.to, Account {}).received += transfer.count
  @moves.push(Move { from, transfer })
}

// `left_over` has the statements that claim more than reached their writers.
pub data Tracing { trail: Trail, left_over: List<Statement> }

// The account of a statement's writer, with that statement's figures even if it was left over.
pub fn Tracing.account_with(self, statement: Statement) -> Account {
  account = @trail.account(statement.institution)
  if @left_over.has(statement) {
    account.with_figures(statement.dated, statement.figures)
  } else {
    account
  }
}

// Counts the statements in order, except that one which doesn't fit yet waits for a later one to
// bring its items.
pub fn trace(original: PositiveCount, first: Int, statements: [Statement]) -> Tracing {
  claim result.trail.original == original and result.trail.first == first
  claim every statement in result.left_over { not result.trail.fits(statement) }

  // Each statement's returns are counted once, unless it's left over.
  claim result.trail.returned() == returns(statements) - returns(result.left_over)

  var trail = Trail(original, first), waiting: List<Statement> = statements
  loop {
    invariant trail.returned() == returns(statements) - returns(waiting)

    next = waiting.find_where(statement => trail.fits(statement))
      else return Tracing { trail, left_over: waiting }
    trail.count(waiting.remove(next))
  }
}
