// Institutions are numbers here, days are in January, and every collection starts at 1.
import ./trail { said }

pub fn handed(count: PositiveCount, day: Int, institution: Int = 1) -> Handover {
  dated = time.Date.of(2027, 1, day) else panic("no such day")
  Handover { request: 1, institution, dated, count }
}

fn held_and_returned(statements: [Statement], handovers: [Handover]) -> (Int, Int) {
  totals = trail.trace(40, 1, statements, handovers).totals()
  (totals.held, totals.returned)
}

test "a reply allows for a handover of its own day or earlier, and confirms no later one" {
  statements = [said(1, held: 18, returned: 12, day: 5)]
  expect held_and_returned(statements, [handed(12, each(4, 5))]) == (18, 12)
  expect held_and_returned(statements, [handed(12, 6)]) == (6, 24)
}

test "a handover is confirmed once, and only by its own institution" {
  twice = [said(1, returned: 12, day: 5), said(1, returned: 12, day: 6)]
  expect held_and_returned(twice, [handed(12, 2)]) == (0, 24)
  by_another = [said(1, held: 12, passed: [(2, 12)]), said(2, returned: 12, day: 5)]
  expect held_and_returned(by_another, [handed(12, 2)]) == (0, 24)
}

// ## Against a model that ticks off each item

type Site = Int where 1 <= it <= 2
type Few = Int where 0 <= it <= 4
type Day = Int where 2 <= it <= 5
data Paper { from: Site, day: Day, is_handover: Bool, held: Few, returned: Few }
type Papers = List<Paper> where it.size <= 8

// What a site holds and has returned.
fn by_ticking(papers: [Paper]) -> (Int, Int) {
  var held = 0, is_confirmed = List<Bool>()  // one for each item that's home
  for paper in papers.sorted_by(it => (it.day, not it.is_handover)) {
    for _ in 0..paper.returned {
      if paper.is_handover {
        is_confirmed.push(false)
      } else if is_confirmed.find(false) is some(at) {
        is_confirmed[at] = true
      } else {
        is_confirmed.push(true)
      }
    }

    held = if paper.is_handover { held - paper.returned } else { paper.held }
  }

  (held, is_confirmed.size)
}

test "replies and handovers match the model, in whatever order they're entered" (papers: Papers) {
  for received in [4, 8, 40] {
    var statements: List<Statement> = [said(1, passed: [(2, received)])]
    var handovers = List<Handover>()
    for it in papers {
      if not it.is_handover {
        statements.push(said(it.from, held: it.held, returned: it.returned, day: it.day))
      } else if it.returned > 0 {
        handovers.push(handed(it.returned, it.day, institution: it.from))
      }
    }

    expected = [1, 2].map(id => by_ticking(papers.filter(it => it.from == id)))
    if expected.all(((held, returned)) => held >= 0 and held + returned <= received) {
      traced = trail.trace(2 * received, 1, statements, handovers)
      expect [1, 2].map(id => (traced.account(id).held, traced.account(id).returned)) == expected
    } else {
      expect trail.trace(2 * received, 1, statements, handovers) fails _
    }
  }
}
