// Institutions are numbers here, and every collection starts at 1.

// A statement from the given day of January.
pub fn said(
  institution: Int,
  held: Count = 0,
  returned: Count = 0,
  passed: [(Int, PositiveCount)] = [],
  day: Int = 1,
) -> Statement {
  transfers = passed.map(((to, count)) => Transfer { to, count })
  dated = time.Date.of(2027, 1, day) else panic("no such day")
  Statement { reply: 0, institution, dated, figures: Figures { held, returned, transfers } }
}

fn totals_of(original: PositiveCount, statements: [Statement]) -> (Int, Int, Int) {
  Totals { held, returned, unexplained } = trace(original, 1, statements, []).totals()
  (held, returned, unexplained)
}

// The writers of the statements that are at fault.
pub fn at_fault(original: PositiveCount, statements: [Statement]) -> List<Int> {
  _ = trace(original, 1, statements, []) catch e {
    return Set.of(e.misfits.map(it => it.institution)).keys()
  }

  []
}

test "every item is unexplained until someone replies" { expect totals_of(40, []) == (0, 0, 40) }

test "items that are passed on are for their receiver to explain" {
  statements = [said(1, held: 10, returned: 3, passed: [(2, 20), (3, 5)]), said(2, held: 12)]
  expect totals_of(40, statements) == (22, 3, 15)
  trail = trace(40, 1, statements, [])
  expect trail.stops().map(id => (id, trail.account(id).unexplained())) == [(1, 2), (2, 8), (3, 5)]
}

test "a later reply replaces what's held, and adds to what was returned" {
  statements = [said(1, held: 30, returned: 4), said(1, held: 5, returned: 25, day: 9)]
  expect totals_of(40, statements) == (5, 29, 6)
}

test "an old letter that's logged late doesn't replace what's held now" {
  statements = [said(1, held: 5, returned: 25, day: 9), said(1, held: 30, returned: 4)]
  expect totals_of(40, statements) == (5, 29, 6)
}

test "of two replies with one date, the one that's logged last says what's held" {
  expect totals_of(40, [said(1, held: 30), said(1, held: 7)]) == (7, 0, 33)
}

test "a reply may explain all that was received, and not one more" {
  expect totals_of(10, [said(1, held: 3, returned: 3, passed: [(2, 4)])]) == (3, 3, 4)
  too_many = each(said(1, held: 11), said(1, returned: 11), said(1, passed: [(2, 6), (3, 5)]))
  expect at_fault(10, [too_many]) == [1]
}

test "a reply waits for the one that brings its items" {
  expect totals_of(10, [said(2, held: 6), said(1, passed: [(2, 6)])]) == (6, 0, 4)
}

test "items may come back, and be passed on again" {
  lent = [said(1, passed: [(2, 10)]), said(2, passed: [(1, 10)]), said(1, passed: [(3, 10)])]
  expect totals_of(10, lent) == (0, 0, 10)
  expect trace(10, 1, lent, []).account(3).unexplained() == 10
}

test "two institutions can't supply each other with items that never reached them" {
  statements = [said(1, passed: [(2, 1)]), said(2, passed: [(3, 9)]), said(3, passed: [(2, 9)])]
  expect at_fault(10, statements) == [2, 3]
}

test "an institution that says it has nothing isn't a stop on the trail" {
  expect trace(10, 1, [said(5)], []).stops() == [1]
}

// ## Against a model that moves each item by itself

type Site = Int where 1 <= it <= 4
type Few = Int where 0 <= it <= 5
data Step { from: Site, held: Few, returned: Few, to: Site, passed: Few }
type Whereabouts = unexplained(Int) | held(Int) | home

// Returns false if there aren't that many items to move.
fn move_items(
  edit items: List<Whereabouts>,
  count: Int,
  from: Whereabouts,
  to: Whereabouts,
) -> Bool {
  for _ in 0..count { items[items.find(from) else return false] = to }
  true
}

test "the accounts match a model that follows each item" (steps: List<Step>) {
  var items = List.filled(12, Whereabouts.unexplained(1)), statements = List<Statement>()
  for step in steps {
    here = Whereabouts.unexplained(step.from)
    count = if step.to == step.from { 0 } else { step.passed }  // None may pass items to itself.
    var moved = items.map(item => if item == :held(step.from) { here } else { item })
    is_possible = move_items(edit moved, step.held, here, :held(step.from))
      and move_items(edit moved, step.returned, here, :home)
      and move_items(edit moved, count, here, :unexplained(0))
    _ = move_items(edit moved, count, :unexplained(0), :unexplained(step.to))

    var passed = List<(Int, PositiveCount)>()
    if count > 0 { passed.push((step.to, count)) }
    statement = said(step.from, held: step.held, returned: step.returned, passed: passed)
    expect at_fault(12, statements + [statement]).is_empty() == is_possible
    if is_possible {
      items = moved
      statements.push(statement)
    }
  }

  trail = trace(12, 1, statements, [])
  expect trail.totals().returned == items.count(item => item == :home)
  for id in 1..=4 {
    expect trail.account(id).held == items.count(item => item == :held(id))
    expect trail.account(id).unexplained() == items.count(item => item == :unexplained(id))
  }
}
