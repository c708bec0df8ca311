// Each scene starts on 8 January 2027. Harlow holds 30 of the 40 Baskets, and passed 10 to Kell.
import calls { Edit }
import tasks
import server/scenarios { TestClient, kill, start }
import ../share/book { Origin }
import ../share/reply { Standing }
import ../share/request { Stage }
import ./helpers/accounts { joined }
import ./helpers/calendar { day }
import ./helpers/entries {
  answer, as_it_is, asking_for, baskets, hand_over, harlow, kell_id, log_reply, making, reply_from,
  totals,
}
import ./helpers/small_books { after_handover, correct_held, office_with_note, the_handover }
import ./institutions
import ./leads
import ./main { play }
import ./replies
import ./requests

with scenarios

test "a request is saved for everyone to read, and changes no figure and no lead" {
  play(() => {
    (officer, ben) = office_with_note()
    to_write = ben.send(Server.leads.in_all())
    expect officer.send(asking_for(20)) == 1
    expect totals(ben) == (0, 30, 10) and ben.send(Server.leads.in_all()) == to_write
    expect ben.send(Server.collections.open(1)).requests
        .map(it => (it.asking.count, it.logged.name))
      == [(20, "Preservation Officer")]
  })
}

test "only an officer asks, and for no more than is held and not yet asked for" {
  play(() => {
    (officer, ben) = office_with_note()
    _ = officer.send(asking_for(20))
    expect officer.send(asking_for(11)) fails e
      and e.message
        == "That's more than is left to ask for. Harlow Museum holds 30, with 20 outstanding."
    expect officer.send(asking_for(1, from: kell_id)) fails e and e.field == "count"
    expect officer.send(asking_for(1, from: 3)) fails e and e.kind is :not_found
    expect ben.send(asking_for(1)) fails e and e.kind is :forbidden
    for dated in ["1491-12-31", "2027-01-09"] {
      expect officer.send(asking_for(1, dated: dated)) fails e and e.field == "dated"
    }

    expect officer.send(asking_for(10)) == 2
  })
}

test "of two officers who ask for the same items at once, one does" {
  play(() => {
    officers = [office_with_note().0, joined("cy", :officer)]
    simulate(only: [], () => {
      answers = tasks.map_index(2, i => officers[i].post_call(asking_for(20)))
      expect answers.map(it => it.status()).sorted() == [200, 400]
    })
  })
}

// ## Outcomes and handovers

// Each request's stage, and what's outstanding on it.
fn stages(reader: TestClient) -> List<(Stage, Int)> {
  reader.send(Server.collections.open(1)).requests
    .map(it => (it.status.stage, it.status.outstanding))
}

test "handovers count as returned, up to what was asked for, and last through a restart" {
  play(() => {
    (officer, ben) = after_handover()
    kill()
    start([])
    expect totals(ben) == (12, 18, 10) and stages(ben) == [(:open, 8)]
    expect hand_over(officer, 9) fails e and e.message == "That's more than the 8 outstanding."
    for dated in ["2026-05-31", "2027-01-09"] {
      expect hand_over(officer, 1, dated: dated) fails e and e.field == "dated"
      expect answer(officer, :agreed, dated) fails e and e.field == "dated"
    }

    expect hand_over(ben, 1) fails e and e.kind is :forbidden
    expect answer(ben, :agreed, "2026-10-01") fails e and e.kind is :forbidden
    hand_over(officer, 8, dated: each("2026-10-01", "2026-06-01"))
    kill()
    start([])
    expect totals(ben) == (20, 10, 10) and stages(ben) == [(:handed_over, 0)]
    expect answer(officer, :declined, "2026-11-01") fails e
      and e.message == "That request is no longer open."
  })
}

test "a request that's declined or withdrawn keeps its handovers, and takes nothing more" {
  play(() => {
    (officer, ben) = after_handover()
    (outcome, stage) = each((Outcome.declined, Stage.declined), (:withdrawn, :withdrawn))
    answer(officer, :agreed, "2026-07-01")
    expect stages(ben) == [(:open, 8)]
    answer(officer, outcome, "2026-10-01")
    expect totals(ben) == (12, 18, 10) and stages(ben) == [(stage, 0)]
    expect hand_over(officer, 1) fails e and e.message == "That request is no longer open."
    expect officer.send(asking_for(18)) == 2
  })
}

test "a later reply confirms a handover, whichever is entered first" {
  play(() => {
    (officer, ben) = office_with_note()
    _ = officer.send(asking_for(20))
    reply =
      reply_from(harlow, held: 18, returned: each(12, 0), dated: each("2026-09-15", "2026-09-01"))
    if each(true, false) {
      hand_over(officer, 12)
      log_reply(ben, 1, reply)
    } else {
      log_reply(ben, 1, reply)
      hand_over(officer, 12)
    }

    expect totals(ben) == (12, 18, 10) and stages(ben) == [(:open, 8)]
  })
}

test "a reply's further returns are new, and leave the request as it is" {
  play(() => {
    (_, ben) = after_handover()
    log_reply(ben, 1, reply_from(harlow, held: 15, returned: 15, dated: "2026-09-15"))
    expect totals(ben) == (15, 15, 10) and stages(ben) == [(:open, 8)]
  })
}

test "of a handover and a reply that ignores it, the one entered second is refused" {
  play(() => {
    (officer, ben) = office_with_note()
    _ = officer.send(asking_for(20))
    reply = reply_from(harlow, held: 30, dated: "2026-09-15")
    refusal = "This doesn't add up. With {the_handover}, Harlow Museum would have 52 held, "
      + "returned or passed on, out of 40 known to have reached it."
    if each(true, false) {
      hand_over(officer, 12)
      expect log_reply(ben, 1, reply) fails e and e.message == refusal
      expect ben.send(Server.replies.log(1, reply, is_set_aside: true)) == 2
      expect totals(ben) == (12, 18, 10)
    } else {
      log_reply(ben, 1, reply)
      expect hand_over(officer, 12) fails e and e.message == refusal
      expect totals(ben) == (0, 30, 10)
    }
  })
}

test "replies confirm a handover bit by bit, but not one that was written before it" {
  play(() => {
    (officer, ben) = office_with_note()
    masks = Origin { ..baskets, title: "Masks" }
    id = officer.send(Server.collections.add(masks))
    log_reply(ben, id, reply_from(harlow, held: 20, dated: "2026-03-01"))
    _ = officer.send(asking_for(20, id: id))
    hand_over(officer, 12, id: id)
    expect totals(ben, id) == (12, 8, 20)
    for (returned, dated) in [(5, "2026-09-15"), (7, "2026-10-01")] {
      log_reply(ben, id, reply_from(harlow, held: 8, returned: returned, dated: dated))
      expect totals(ben, id) == (12, 8, 20)
    }

    log_reply(ben, id, reply_from(harlow, held: 20, returned: 3, dated: "2026-08-01"))
    expect totals(ben, id) == (15, 8, 17) and totals(ben) == (0, 30, 10)
    expect ben.send(Server.institutions.list()).map(it => (it.held, it.returned))
      == [(38, 15), (0, 0)]
  })
}

test "an old record can't be corrected to fewer items than a handover needs" {
  play(() => {
    (officer, ben) = after_handover()
    log_reply(ben, 1, reply_from(harlow, held: 18, dated: "2026-09-15"))
    fewer = Edit.of(baskets, Origin { ..baskets, count: 39 })
    expect officer.send(Server.collections.correct(1, fewer)) fails e
      and e.message.contains(the_handover)
  })
}

test "of two officers who record one handover at once, one does, even if two would fit" {
  play(() => {
    officers = [office_with_note().0, joined("cy", :officer)]
    _ = officers[0].send(asking_for(20))
    (count, expected) = each((12, (12, 18, 10)), (4, (4, 26, 10)))
    recording =
      Server.requests.record_handover(1, as_it_is(officers[0], 1, 1), count, day("2026-09-01"), "")
    simulate(only: [], () => {
      answers = tasks.map_index(2, i => officers[i].post_call(recording))
      expect answers.count(it => it.status() == 200) == 1 and totals(officers[0]) == expected
    })
  })
}

test "a handover is saved once, even if the server crashes or its disk fails" {
  play(() => {
    (officer, ben) = after_handover()
    same_call = officer.with_header("idempotency-key", "second-handover")
    recording =
      Server.requests.record_handover(1, as_it_is(officer, 1, 1), 4, day("2026-10-01"), "")
    _ = simulate(() => same_call.post_call(recording))
    same_call.send(recording)
    kill()
    start([])
    expect totals(ben) == (16, 14, 10)
  })
}

// ## Mistakes

test "a reply that a handover rests on stays, until the handover is struck out" {
  play(() => {
    (officer, ben) = after_handover()
    for standing in [Standing.struck, :set_aside] {
      expect ben.send(making(standing, 1)) fails e and e.message.contains(the_handover)
    }

    expect correct_held(ben, 11) fails e and e.message.contains(the_handover)
    correct_held(ben, 12)
    expect totals(ben) == (12, 0, 28) and stages(ben) == [(:open, 8)]
    expect officer.send(Server.requests.strike(1, 1)) fails e
      and e.message == "That request has a handover that stands. Strike that out first."
    expect ben.send(Server.requests.strike_event(1, 1, 1)) fails e and e.kind is :forbidden
    officer.send(Server.requests.strike_event(1, 1, 1))
    expect totals(ben) == (0, 12, 28) and stages(ben) == [(:open, 20)]
    expect ben.send(Server.requests.strike(1, 1)) fails e and e.kind is :forbidden
    officer.send(Server.requests.strike(1, 1))
    expect stages(ben) == [(:struck, 0)]
    expect hand_over(officer, 1) fails e and e.message == "That request is no longer open."
  })
}

test "striking out a refusal opens the request again, even if its items were asked for since" {
  play(() => {
    (officer, ben) = office_with_note()
    _ = officer.send(asking_for(30))
    answer(officer, :declined, "2026-07-01")
    _ = officer.send(asking_for(30))
    officer.send(Server.requests.strike_event(1, 1, 1))
    expect stages(ben) == [(:open, 30), (:open, 30)]
    hand_over(officer, 30)
    expect hand_over(officer, 1, number: 2) fails e
      and e.message.ends_with("would have handed over 31, out of 30 known to be held there.")
  })
}

test "what's struck out twice keeps who struck it first, and what isn't there can't be" {
  play(() => {
    ((officer, ben), cy) = (after_handover(), joined("cy", :officer))
    for striker in [cy, officer] {
      striker.send(Server.requests.strike_event(1, 1, 1))
      striker.send(Server.requests.strike(1, 1))
    }

    request = ben.send(Server.collections.open(1)).requests[0]
    expect request.struck?.name == "cy" and request.events[0].struck?.name == "cy"
    for number in [0, 2] {
      expect cy.send(Server.requests.strike(1, number)) fails e and e.kind is :not_found
      expect cy.send(Server.requests.strike_event(1, 1, number)) fails e and e.kind is :not_found
    }
  })
}
