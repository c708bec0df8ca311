// Which replies add up, checked against NOTES.md's three rules, and against what really happened to
// some items. Neither model calls the trail's code.
import ./trail { PositiveCount, Statement, said }

type Site = Int where 1 <= it <= 3
type Few = Int where 0 <= it <= 3
type Day = Int where 1 <= it <= 2

// ## Against the three rules

data Claimed { from: Site, day: Day, held: Few, returned: Bool, passed: Pair }
type Pair = List<(Site, Few)> where it.size <= 2
type Claims = List<Claimed> where it.size <= 5
data Sent { from: Int, to: Int, count: Int }

fn Claimed.statement(self) -> Statement {
  var passed = List<(Int, PositiveCount)>()
  for (to, count) in @passed {
    if to != @from and count > 0 { passed.push((to, count)) }
  }

  said(@from, held: @held, returned: if @returned { 1 } else { 0 }, passed: passed, day: @day)
}

fn all_sent(statements: [Statement]) -> List<Sent> {
  statements.flat_map(it => {
    it.figures.transfers.map(sent => Sent { from: it.institution, to: sent.to, count: sent.count })
  })
}

fn arrived(original: Int, sent: [Sent], id: Int) -> Int {
  (if id == 1 { original } else { 0 }) + sent.filter(it => it.to == id).sum(it => it.count)
}

// Tries every order of the rest.
fn has_order(original: Int, done: [Sent], rest: [Sent]) -> Bool {
  for i, next in rest {
    if next.count <= arrived(original, done, next.from)
        and has_order(original, done + [next], rest[..i] + rest[i + 1..]) {
      return true
    }
  }

  rest.is_empty()
}

// What each site holds and has to explain, or none if the statements break a rule.
fn by_the_rules(original: Int, statements: [Statement]) -> List<(Int, Int)>? {
  sent = all_sent(statements)
  var accounts = List<(Int, Int)>()
  for id in 1..=3 {
    own = statements.filter(it => it.institution == id).sorted_by(it => it.dated)
    (reached, held) = (arrived(original, sent, id), own.last()?.figures.held else 0)
    gone = own.sum(it => it.figures.returned) + sent.filter(it => it.from == id).sum(it => it.count)
    if held + gone > reached or own.any(it => it.figures.held > reached) { return none }
    accounts.push((held, reached - held - gone))
  }

  if has_order(original, [], sent) { accounts } else { none }
}

// The same, as the book has it.
fn by_the_book(original: Int, statements: [Statement]) -> List<(Int, Int)>? {
  traced = trail.trace(original, 1, statements, []) catch _ { return none }
  [1, 2, 3].map(id => traced.account(id)).map(it => (it.held, it.unexplained()))
}

test "any choice of replies adds up just when it keeps the three rules" (claims: Claims) {
  var choices: List<List<Statement>> = [[]]
  for claimed in claims {
    choices += choices.map(chosen => chosen + [claimed.statement()])
  }

  for original in 1..=5 {
    for chosen in choices {
      expect by_the_book(original, chosen) == by_the_rules(original, chosen)
    }
  }
}

// Drawn replies seldom close a loop, so this tries every way to pass up to 2 between three sites.
test "a loop adds up just when it keeps the three rules" {
  (original, held) = (each(1, 2), each(0, 1, 2))
  for code in 0..3.pow(6) {
    counts = List.filled_by(6, i => code / 3.pow(i) % 3)
    statements = [
      Claimed {
        from: 3,
        day: 1,
        held: 0,
        returned: false,
        passed: [(1, counts[0]), (2, counts[1])],
      },
      Claimed { from: 1, day: 1, held, returned: false, passed: [(2, counts[2]), (3, counts[3])] },
      Claimed {
        from: 2,
        day: 1,
        held: 0,
        returned: false,
        passed: [(3, counts[4]), (1, counts[5])],
      },
    ].map(it => it.statement())
    expect by_the_book(original, statements) == by_the_rules(original, statements)
  }
}

// ## Against what really happened

test "true replies leave nothing to explain, in whatever order they're logged" (
  history: List<(Site, Site, Few)>,
  turns: (Int, Int, Int),
) {
  var held: List<Int> = [6, 0, 0], passed = List.filled(3, List<(Int, PositiveCount)>())
  for (from, to, wanted) in history {
    count = min(wanted, held[from - 1])
    if from == to or count == 0 { continue }
    held[from - 1] -= count
    held[to - 1] += count
    passed[from - 1].insert(0, (to, count))
  }

  logged = [(turns.0, 1), (turns.1, 2), (turns.2, 3)].sorted()
  statements = logged.map(((_, id)) => said(id, held: held[id - 1], passed: passed[id - 1]))
  expect by_the_book(6, statements) == held.map(count => (count, 0))
}
