// Institutions are numbers here, days are in January, and every collection starts at 1.
import ./directory { Names }
import ./reply { why_not }
import ./trail { said }

fn handed(count: PositiveCount, day: Int, institution: Int = 1) -> Handover {
  dated = time.Date.of(2027, 1, day) else panic("no such day")
  Handover { request: 1, institution, dated, count }
}

fn held_and_returned(statements: [Statement], handovers: [Handover]) -> (Int, Int) {
  totals = trail.trace(40, 1, statements, handovers).totals()
  (totals.held, totals.returned)
}

test "a reply allows for a handover of its own day or earlier, and confirms no later one" {
  statements = [said(1, held: 18, returned: 12, day: 5)]
  expect held_and_returned(statements, [handed(12, each(4, 5))]) == (18, 12)
  expect held_and_returned(statements, [handed(12, 6)]) == (6, 24)
}

test "a handover is confirmed once, and only by its own institution" {
  twice = [said(1, returned: 12, day: 5), said(1, returned: 12, day: 6)]
  expect held_and_returned(twice, [handed(12, 2)]) == (0, 24)
  by_another = [said(1, held: 12, passed: [(2, 12)]), said(2, returned: 12, day: 5)]
  expect held_and_returned(by_another, [handed(12, 2)]) == (0, 24)
}

// ## What a refusal says

fn refusal(statements: [Statement], handovers: [Handover]) -> Text {
  var names = Names { by_id: Map() }
  names.by_id[1] = "Harlow"
  names.by_id[2] = "Kell"
  _ = trail.trace(40, 1, statements, handovers) catch e { return why_not(e, [], names) }
  ""
}

test "a refusal names the handovers that took more than was held, and not an earlier one" {
  expect refusal([said(1, held: 5, day: 3)], [handed(9, 2), handed(4, 5), handed(2, 4)])
    == "This doesn't add up. With the handover of 4 on 2027-01-05 (request no. 1) and "
      + "the handover of 2 on 2027-01-04 (request no. 1), "
      + "Harlow would have handed over 6, out of 5 known to be held there."
  expect refusal([], List.filled(5, handed(1, 2))).contains("(request no. 1) and 2 more, Harlow")
}

test "a refusal names the handover that a reply ignores, and not a confirmed or a later one" {
  statements = [said(1, held: 37, returned: 3, day: 3), said(1, held: 37, day: 6)]
  expect refusal(statements, [handed(3, 2), handed(4, 5), handed(5, 7)])
    == "This doesn't add up. With the handover of 4 on 2027-01-05 (request no. 1), "
      + "Harlow would have 44 held, returned or passed on, out of 40 known to have reached it."
}

test "a refusal names a handover beside a reply, but only if it's a cause" {
  both = refusal([said(2, held: 10)], [handed(12, 2)])
  expect both.contains("Kell would have 10") and both.contains("the handover of 12")
  reply_alone = refusal([said(1, held: 41)], [handed(12, 2)])
  expect reply_alone.contains("Harlow would have 41") and not reply_alone.contains("handover")
}

// ## Against a model that ticks off each item

type Site = Int where 1 <= it <= 2
type Few = Int where 0 <= it <= 4
type Day = Int where 2 <= it <= 5
data Paper { from: Site, day: Day, is_handover: Bool, held: Few, returned: Few }
type Papers = List<Paper> where it.size <= 8

// What a site holds and has returned.
fn by_ticking(papers: [Paper]) -> (Int, Int) {
  var held = 0, is_confirmed = List<Bool>()  // one for each item that's home
  for paper in papers.sorted_by(it => (it.day, not it.is_handover)) {
    for _ in 0..paper.returned {
      if paper.is_handover {
        is_confirmed.push(false)
      } else if is_confirmed.find(false) is some(at) {
        is_confirmed[at] = true
      } else {
        is_confirmed.push(true)
      }
    }

    held = if paper.is_handover { held - paper.returned } else { paper.held }
  }

  (held, is_confirmed.size)
}

test "replies and handovers match the model, in whatever order they're entered" (papers: Papers) {
  for received in [4, 8, 40] {
    var statements: List<Statement> = [said(1, passed: [(2, received)])]
    var handovers = List<Handover>()
    for it in papers {
      if not it.is_handover {
        statements.push(said(it.from, held: it.held, returned: it.returned, day: it.day))
      } else if it.returned > 0 {
        handovers.push(handed(it.returned, it.day, institution: it.from))
      }
    }

    expected = [1, 2].map(id => by_ticking(papers.filter(it => it.from == id)))
    if expected.all(((held, returned)) => held >= 0 and held + returned <= received) {
      traced = trail.trace(2 * received, 1, statements, handovers)
      expect [1, 2].map(id => (traced.account(id).held, traced.account(id).returned)) == expected
    } else {
      expect trail.trace(2 * received, 1, statements, handovers) fails _
    }
  }
}
