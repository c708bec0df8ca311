// Institutions are numbers here, days are in January, and every collection starts at 1.
import ./handovers { handed }
import ./trail { Statement, said }

fn refusal(statements: [Statement], handovers: [Handover]) -> Text {
  var names = Names { by_id: Map() }
  names.by_id[1] = "Harlow"
  names.by_id[2] = "Kell"
  _ = trail.trace(40, 1, statements, handovers) catch e { return why_not(e, [], names) }
  ""
}

test "a refusal names the handovers that took more than was held, and not an earlier one" {
  expect refusal([said(1, held: 5, day: 3)], [handed(9, 2), handed(4, 5), handed(2, 4)])
    == "This doesn't add up. With the handover of 4 on 2027-01-05 (request no. 1) and "
      + "the handover of 2 on 2027-01-04 (request no. 1), "
      + "Harlow would have handed over 6, out of 5 known to be held there."
  expect refusal([], List.filled(5, handed(1, 2))).contains("(request no. 1) and 2 more, Harlow")
}

test "a refusal names the handover that a reply ignores, and not a confirmed or a later one" {
  statements = [said(1, held: 37, returned: 3, day: 3), said(1, held: 37, day: 6)]
  expect refusal(statements, [handed(3, 2), handed(4, 5), handed(5, 7)])
    == "This doesn't add up. With the handover of 4 on 2027-01-05 (request no. 1), "
      + "Harlow would have 44 held, returned or passed on, out of 40 known to have reached it."
}

test "a refusal names a handover beside a reply, but only if it's a cause" {
  both = refusal([said(2, held: 10)], [handed(12, 2)])
  expect both.contains("Kell would have 10") and both.contains("the handover of 12")
  reply_alone = refusal([said(1, held: 41)], [handed(12, 2)])
  expect reply_alone.contains("Harlow would have 41") and not reply_alone.contains("handover")
}
