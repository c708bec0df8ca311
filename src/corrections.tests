// Correcting a reply, setting it aside and striking it out, as people do it.
import test_tabs { css }
import server/scenarios { wait }
import ../share/reply { Standing }
import ../share/reply_form { ReplyForm }
import ./collections
import ./helpers/accounts { joined, signed_in }
import ./helpers/entries {
  add_baskets, correcting, harlow, kell, log_reply, making, reply_from, totals,
}
import ./helpers/screens { balance, rows }
import ./helpers/small_books { new_office }
import ./main { play }
import ./replies

with scenarios

test "a transfer can't be taken back while a later reply depends on it" {
  play(() => {
    (ann, id) = (joined("ann"), add_baskets(signed_in("officer")))
    first = reply_from(harlow, passed: [("Kell", 25)])
    log_reply(ann, id, first)
    log_reply(ann, id, reply_from("Kell", held: 20))
    expect ann.send(making(each(Standing.struck, :set_aside), 1)) fails e
      and e.message.starts_with("Reply no. 2 would no longer add up. Kell would have 20")
    expect ann.send(correcting(1, first, reply_from(harlow, passed: [("Kell", 19)]))) fails e
      and e.message.contains("out of 19 known to have reached it")
    _ = ann.send(correcting(1, first, reply_from(harlow, held: 1, passed: [("Kell", 20)])))
    expect totals(ann, id) == (0, 21, 19)
  })
}

test "only its author or the officer can change a reply" with test_tabs {
  play(() => {
    (ann, bo, officer) = (joined("ann"), joined("bo"), signed_in("officer"))
    reply = reply_from(harlow, held: 5)
    log_reply(ann, add_baskets(officer), reply)
    tab = bo.open_tab("/collections/1?tab=correspondence")
    expect tab.count(css(".correspondence > li")) == 1
      and tab.count(css(".correspondence .actions")) == 0
    expect bo.send(making(:struck, 1)) fails e and e.kind is :forbidden
    expect bo.send(correcting(1, reply, reply_from(harlow))) fails e and e.kind is :forbidden
    expect officer.send(making(:struck, 2)) fails e and e.kind is :not_found
    officer.send(making(:struck, 1))
    expect totals(ann) == (0, 0, 40)
  })
}

test "a reply can't be changed from a screen that's out of date" {
  play(() => {
    (ann, officer, reply) = (joined("ann"), signed_in("officer"), reply_from(harlow, held: 5))
    log_reply(ann, add_baskets(officer), reply)
    _ = ann.send(correcting(1, reply, reply_from(harlow, held: 15)))
    expect officer.send(making(:struck, 1)) fails e and e.code == "changed_elsewhere"
    expect officer.send(correcting(1, reply, reply_from(harlow, held: 6))) fails e
      and e.code == "changed_elsewhere"
    expect totals(ann) == (0, 15, 25)
  })
}

test "a struck reply can be logged afresh, and then can't be restored as well" {
  play(() => {
    (ann, reply) = (joined("ann"), reply_from(harlow, returned: 5))
    log_reply(ann, add_baskets(signed_in("officer")), reply)
    ann.send(making(:struck, 1))
    log_reply(ann, 1, reply)
    expect ann.send(making(:stands, 1, revision: 1)) fails e
      and e.message == "That reply is in the book already, as no. 2."
  })
}

test "a researcher corrects a reply and strikes it out, and the book remembers" with test_tabs {
  play(() => {
    ann = joined("ann")
    log_reply(ann, add_baskets(signed_in("officer")), reply_from(harlow, held: 31, returned: 9))
    tab = ann.open_tab("/collections/1?tab=correspondence")
    tab.click("Correct no. 1")
    tab.type("Held there now", "13")
    expect tab.texts(css(".tally dd")) == ["40", "13", "9", "0"]
    tab.click("Save")
    expect balance(tab) == ["9", "13", "18", "40"]
    tab.click("Strike out no. 1")
    expect balance(tab) == ["0", "0", "40", "40"]
    tab.click("Restore no. 1")
    expect balance(tab) == ["9", "13", "18", "40"]

    tab.click("3 changes")
    expect tab.texts(css(".history > p")) == [
      "Corrected by ann on Mar 1, 2027. Until then it read:",
      "Struck out by ann on Mar 1, 2027.",
      "Restored by ann on Mar 1, 2027.",
    ]
    expect tab.texts(css(".history .held")) == ["Holds 31"]
  })
}

test "a reply that was set aside is flagged, and counts once its items are traced" with test_tabs {
  play(() => {
    (ann, id) = (joined("ann"), add_baskets(signed_in("officer")))
    _ = ann.send(Server.replies.log(id, reply_from("Kell", held: 15), is_set_aside: true))
    log_reply(ann, id, reply_from(harlow, passed: [("Kell", 10)]))
    tab = ann.open_tab("/collections/1")
    expect tab.has_text(
      css(".set-aside"),
      "Kell would have 15 held, returned or passed on, out of 10",
    )
    expect ann.send(making(:stands, 1)) fails e and e.message.starts_with("This doesn't add up.")

    log_reply(ann, id, reply_from(harlow, passed: [("Kell", 6)], dated: "2027-02-20"))
    wait(15s)
    expect tab.has_text(css(".set-aside"), "Enough items are now known to have reached Kell.")
    tab.click("Read no. 1")
    tab.click("Count no. 1")
    tab.click("Trail")
    expect rows(tab) == ["Harlow Museum | 40 | 16 | 0 | 0 | 24", "Kell | 16 | 0 | 0 | 15 | 1"]
    expect tab.count(css(".set-aside")) == 0
  })
}

test "the drawing doesn't call an institution settled while its reply is set aside" with test_tabs {
  play(() => {
    (ann, id) = (joined("ann"), add_baskets(signed_in("officer")))
    log_reply(ann, id, reply_from(harlow, held: 40))
    _ = ann.send(Server.replies.log(id, reply_from(harlow, held: 44), is_set_aside: true))
    tab = ann.open_tab("/collections/1")
    tab.resize(each(1280, 390), 800)
    expect tab.texts(css(".is-short .verdict")) == ["A reply is set aside"]
  })
}

test "a reply that's set aside stays uncounted when it's corrected, even if it would fit" {
  play(() => {
    (ann, id) = (joined("ann"), add_baskets(signed_in("officer")))
    doubted = reply_from(harlow, held: 50)
    _ = ann.send(Server.replies.log(id, doubted, is_set_aside: true))
    expect ann.send(correcting(1, doubted, reply_from(harlow, dated: "2028-01-01"))) fails e
      and e.message == "That date hasn't come yet."
    _ = ann.send(correcting(1, doubted, reply_from(harlow, held: 5)))
    expect totals(ann, id) == (0, 0, 40)
    ann.send(making(:stands, 1, revision: 1))
    expect totals(ann, id) == (0, 5, 35)
  })
}

test "a double click on a transfer's Remove takes just that transfer" with test_tabs {
  play(() => {
    (ann, id) = (joined("ann"), add_baskets(signed_in("officer")))
    log_reply(ann, id, reply_from(harlow, passed: [("Kell", 5), ("Orrin", 6), ("Tate", 7)]))
    tab = ann.open_tab("/collections/1/replies/1")
    tab.double_click("Remove transfer 1")
    tab.click("Save")
    expect tab.texts(css(".correspondence > li > .legend > .passed"))
      == ["Passed 6 to Orrin", "Passed 7 to Tate"]
  })
}

test "a reply that's corrected to have no figures stands, and a struck one can't be corrected" {
  play(() => {
    (_, _, ben) = new_office()
    doubted = reply_from(kell, held: 11, dated: "2026-06-01")
    _ = ben.send(Server.replies.log(1, doubted, is_set_aside: true))
    no_figures = ReplyForm { ..doubted, figures: none }
    _ = ben.send(correcting(2, doubted, no_figures))
    expect ben.send(Server.collections.open(1)).replies[1].standing is :stands
    expect ben.send(making(:set_aside, 2, revision: 1)) fails e
      and e.message == "That reply has no figures to set aside."

    ben.send(making(:struck, 2, revision: 1))
    expect ben.send(correcting(2, no_figures, doubted)) fails e
      and e.message == "That reply is struck out. Restore it first."
  })
}

test "a correction's address says if the reply is someone else's, or isn't there" with test_tabs {
  play(() => {
    tab = new_office().1.open_tab("/collections/1/replies/1")
    expect tab.is_visible("Only ben or the officer can correct this.")
    tab.visit("/collections/1/replies/9")
    expect tab.is_visible("That reply isn't in the book.")
  })
}
