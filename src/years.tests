// A collection's year, and a transfer's.
import calls { Edit }
import server/scenarios
import ../share/book { Origin }
import ../share/reply { ReplyForm }
import ./collections { baskets }
import ./main { play }
import ./office { kell, new_office }
import ./record_keeping { correcting }
import ./replies { day, reply_from }
import ./institutions
import ./leads

with scenarios

const pell = "Pell Library"

fn passing_in(year: Int?, take reply: ReplyForm) -> ReplyForm {
  if edit reply.figures is some(it) { it.transfers[it.transfers.size - 1].year = year }
  reply
}

test "a collection isn't entered or corrected with a year that hasn't come" {
  year = each(some(2027), none)
  play(() => {
    (officer, _, _) = new_office()
    beads = Origin { title: "Beads", count: 5, first_institution: pell, year: 2028 }
    expect officer.send(Server.collections.add(beads)) fails e
      and e.message == "The year 2028 hasn't come yet."
    expect officer.send(Server.institutions.names()).find(pell) is none
    expect officer.send(Server.collections.add(Origin { ..beads, year })) == 2

    mistyped = Edit.of(baskets, Origin { ..baskets, year: 2904 })
    expect officer.send(Server.collections.correct(1, mistyped)) fails e
      and e.message == "The year 2904 hasn't come yet."
    expect officer.send(Server.collections.open(1)).origin == baskets
  })
}

test "a transfer's year can't be later than its reply's, even if that's set aside" {
  play(() => {
    (_, ann, _) = new_office()
    undated = reply_from(kell, passed: [(pell, 4)], dated: "2026-12-01")
    too_late = Server.replies.log(1, passing_in(2027, undated), is_set_aside: each(false, true))
    expect ann.send(too_late) fails e and e.message == "2027 is later than the reply's year, 2026."
    expect ann.send(Server.institutions.names()).find(pell) is none

    reply = passing_in(2026, undated)
    expect ann.send(Server.replies.log(1, reply)) == 2
    expect ann.send(Server.leads.in_all()).map(it => (it.name, it.unexplained))
      == [(kell, 6), (pell, 4)]

    expect ann.send(correcting(2, reply, ReplyForm { ..reply, dated: day("2025-12-01") })) fails e
      and e.message == "2026 is later than the reply's year, 2025."
    expect ann.send(Server.collections.open(1)).replies[1].history.is_empty()
  })
}
