// Replies that have to be judged together: loans that came back, and letters logged out of order.
import calls { Edit }
import test_tabs { css }
import server/scenarios { TestClient }
import ../share/book { Origin }
import ./account { joined, signed_in }
import ./collections { add_baskets, balance, baskets }
import ./main { play }
import ./record_keeping { correcting, making }
import ./replies { log_reply, reply_from, rows, totals }
import ./leads

with scenarios

const harlow = "Harlow Museum"

// Harlow holds 30 and lent 10 to Kell, which sent them back. Returns whoever logged that.
pub fn log_loan() -> TestClient {
  (ann, id) = (joined("ann"), add_baskets(signed_in("officer")))
  log_reply(ann, id, reply_from(harlow, held: 30, passed: [("Kell", 10)]))
  log_reply(ann, id, reply_from("Kell", passed: [(harlow, 10)]))
  ann
}

fn correct_loan(ann: TestClient, held: Int, passed: [(Text, Int)] = [("Kell", 10)]) {
  was = reply_from(harlow, held: 30, passed: [("Kell", 10)])
  _ = ann.send(correcting(1, was, reply_from(harlow, held: held, passed: passed)))
}

fn to_write(reader: TestClient) -> List<(Text, Int)> {
  reader.send(Server.leads.in_collection(1)).map(lead => (lead.name, lead.unexplained))
}

test "a lender may hold what came back to it, and not one more" with test_tabs {
  play(() => {
    ann = log_loan()
    tab = ann.open_tab("/collections/1/replies/1")
    tab.type("Held there now", "41")
    expect tab.is_visible("That's 1 item more than it's known to have received.")
    tab.click("Save")
    expect tab.has_text(css("form"), "would have 51 held, returned or passed on, out of 50")

    tab.type("Held there now", "40")
    expect tab.texts(css(".tally dd")) == ["50", "40", "0", "10"]
    expect tab.is_visible("That leaves nothing to explain.")
    tab.click("Save")
    expect balance(tab) == ["0", "40", "0", "40"] and to_write(ann).is_empty()
    tab.click("Trail")
    expect rows(tab) == ["Harlow Museum | 50 | 10 | 0 | 40 | 0", "Kell | 10 | 10 | 0 | 0 | 0"]
  })
}

test "a lender may pass on what came back to it, whichever transfer is listed first" {
  play(() => {
    ann = log_loan()
    passed: List<(Text, Int)> = [("Orrin", 40), ("Kell", 10)]
    correct_loan(ann, 0, passed: if each(true, false) { passed } else { passed.reversed() })
    expect to_write(ann) == [("Orrin", 40)]
  })
}

test "the original count has to cover a loan that came back" {
  play(() => {
    (ann, officer) = (log_loan(), signed_in("officer"))
    correct_loan(ann, 40)
    expect officer.send(Server.collections.correct(1, Edit.of(baskets, Origin {
      ..baskets,
      count: 39,
    }))) fails e and e.message.contains("50 held, returned or passed on, out of 49")

    _ = officer.send(Server.collections.correct(1, Edit.of(baskets, Origin {
      ..baskets,
      count: 41,
    })))

    expect to_write(ann) == [(harlow, 1)]
  })
}

test "an earlier reply that's logged late can't have held more than reached its writer" {
  play(() => {
    (ann, id) = (joined("ann"), add_baskets(signed_in("officer")))
    log_reply(ann, id, reply_from(harlow, held: 30, dated: "2026-09-01"))
    too_many = reply_from(harlow, held: 41, dated: "2026-01-01")
    expect ann.send(Server.replies.log(id, too_many)) fails e
      and e.message
        == "This doesn't add up. Harlow Museum would have held 41, out of 40 known to have reached it."
    expect ann.send(Server.replies.log(id, too_many, is_set_aside: true)) == 2
    log_reply(ann, id, reply_from(harlow, held: 40, dated: "2026-01-01"))
    expect totals(ann, id) == (0, 30, 10)
  })
}

test "of two replies with one date, the one logged last says what's held, though counted first" {
  play(() => {
    (ann, id) = (joined("ann"), add_baskets(signed_in("officer")))
    log_reply(ann, id, reply_from(harlow, passed: [("Kell", 6)]))
    _ = ann.send(Server.replies.log(id, reply_from("Kell", held: 10), is_set_aside: true))
    log_reply(ann, id, reply_from("Kell", held: 5))
    log_reply(ann, id, reply_from(harlow, passed: [("Kell", 4)]))
    ann.send(making(:stands, 2))
    expect totals(ann, id) == (0, 5, 35)
  })
}
