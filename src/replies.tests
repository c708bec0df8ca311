import calls { Edit }
import tasks
import test_tabs { css }
import server/scenarios { becomes_true, kill, start, wait }
import ../share/book { Origin }
import ../share/reply_form { FiguresForm, TransferForm }
import ./helpers/accounts { joined, signed_in }
import ./helpers/calendar { day }
import ./helpers/entries {
  add_baskets, baskets, correcting, log_letter, log_reply, reply_from, totals,
}
import ./helpers/screens { balance, begin_reply, rows }
import ./helpers/small_books { new_office }
import ./main { play }

with scenarios

test "replies explain a collection's items, one institution after another" {
  play(() => {
    (ann, id) = (joined("ann"), add_baskets(signed_in("officer")))
    log_reply(ann, id, reply_from("Harlow Museum", held: 10, returned: 3, passed: [("Kell", 25)]))
    expect totals(ann, id) == (3, 10, 27)
    log_reply(ann, id, reply_from("Kell", held: 20, returned: 1))
    expect totals(ann, id) == (4, 30, 6)
    log_reply(ann, id, ReplyForm { ..reply_from("Kell", dated: "2027-02-09"), figures: none })
    expect totals(ann, id) == (4, 30, 6)
  })
}

test "a reply that claims too much is refused whole, unless it's set aside" {
  play(() => {
    (ann, id) = (joined("ann"), add_baskets(signed_in("officer")))
    too_many = reply_from("Harlow Museum", held: 1, passed: [("Kell", 25), ("Orrin", 15)])
    expect ann.send(Server.replies.log(id, too_many)) fails e
      and e.message
        == "This doesn't add up. Harlow Museum would have 41 held, returned or passed on, out of 40 known to have reached it."
    expect ann.send(Server.replies.log(id, reply_from("Kell", held: 1))) fails e
      and e.message.contains("Kell would have 1 held, returned or passed on, out of 0")
    expect ann.send(Server.institutions.list()).size == 1

    expect ann.send(Server.replies.log(id, too_many, is_set_aside: true)) == 1
    expect totals(ann, id) == (0, 0, 40)
  })
}

test "a reply is read back as it was sent, with each name spelled as the book has it" {
  play(() => {
    (ann, id) = (joined("ann"), add_baskets(signed_in("officer")))
    transfers: List<TransferForm> = [
      TransferForm { to: "Kell", count: 5, year: 1931 },
      TransferForm { to: "Orrin", count: 7 },
      TransferForm { to: "Kell", count: 2, year: 1958 },
    ]

    figures = FiguresForm { held: 11, returned: 3, transfers }
    reply = ReplyForm { ..reply_from("Harlow Museum"), figures }
    var typed = ReplyForm { ..reply, from: "\u{feff} HARLOW museum " }
    if edit typed.figures is some(it) { it.transfers[2].to = "kell\u{a0}" }
    log_reply(ann, id, typed)
    book = ann.send(Server.collections.open(id))
    expect book.replies.map(it => ReplyForm.of(it.entry, book.names)) == [reply]
  })
}

test "a reply can't pass items to its own writer, or come from the future" {
  play(() => {
    (ann, id) = (joined("ann"), add_baskets(signed_in("officer")))
    to_itself = reply_from("Harlow Museum", passed: [("harlow museum", 5)])
    expect ann.send(Server.replies.log(id, to_itself)) fails e
      and e.message == "An institution can't pass items to itself."
    expect ann.send(
      Server.replies.log(id, reply_from("Harlow Museum", dated: "2027-03-02"))
    ) fails e and e.message == "That date hasn't come yet."
    log_reply(ann, id, reply_from("Harlow Museum", dated: "2027-03-01"))
  })
}

test "a reply or a letter can't be dated before 1492, as by typing 1027 for 2027" {
  (early, refusal) = (each("1027-02-20", "1491-12-31"), "That date is too early. Check its year.")
  play(() => {
    (ann, id) = (joined("ann"), add_baskets(signed_in("officer")))
    first = reply_from("Harlow Museum", held: 40, dated: "1492-01-01")
    log_reply(ann, id, first)
    mistyped = reply_from("Harlow Museum", held: 30, dated: early)
    expect log_reply(ann, id, mistyped) fails e and e.message == refusal
    expect ann.send(correcting(1, first, mistyped)) fails e and e.message == refusal
    expect log_letter(ann, id, "Harlow Museum", early) fails e and e.message == refusal
  })
}

test "a letter that two researchers log is counted once" {
  play(() => {
    (ann, bo, id) = (joined("ann"), joined("bo"), add_baskets(signed_in("officer")))
    log_reply(ann, id, reply_from("Harlow Museum", returned: 2, passed: [
      ("Kell", 5), ("Orrin", 6),
    ]))
    again = reply_from("Harlow Museum", returned: 2, passed: [("Orrin", 6), ("Kell", 5)])
    expect bo.send(Server.replies.log(id, ReplyForm { ..again, gist: "In other words." })) fails e
      and e.message == "That reply is in the book already, as no. 1."
    log_reply(bo, id, ReplyForm { ..again, dated: day("2027-02-02") })
    expect totals(ann, id) == (4, 0, 36)
  })
}

test "an officer can't correct the old record out from under the replies" {
  play(() => {
    officer = signed_in("officer")
    id = add_baskets(officer)
    log_reply(officer, id, reply_from("Harlow Museum", held: 30))
    wrong = each(Origin { ..baskets, count: 29 }, Origin { ..baskets, first_institution: "Kell" })
    expect officer.send(Server.collections.correct(id, Edit.of(baskets, wrong))) fails e
      and e.message.starts_with("Reply no. 1 would no longer add up.")
    _ = officer.send(Server.collections.correct(id, Edit.of(baskets, Origin {
      ..baskets,
      count: 30,
    })))

    expect totals(officer, id) == (0, 30, 0)
  })
}

test "four researchers each log a transfer of 15 out of 40 at once, and two succeed" {
  play(() => {
    id = add_baskets(signed_in("officer"))
    researchers = ["ann", "bo", "cy", "di"].map(name => joined(name))
    simulate(only: [], () => {
      answers = tasks.map_index(researchers.size, i => {
        passing = reply_from("Harlow Museum", passed: [("Museum {i}", 15)])
        researchers[i].post_call(Server.replies.log(id, passing))
      })

      expect answers.count(answer => answer.status() == 200) == 2
      expect researchers[0].send(Server.collections.open(id)).trail().account(1).passed == 30
    })
  })
}

test "two researchers log one letter at once, and it's saved once, with one new institution" {
  play(() => {
    id = add_baskets(signed_in("officer"))
    researchers = [joined("ann"), joined("bo")]
    simulate(only: [], () => {
      answers = tasks.map_index(2, i => {
        passing = reply_from("Harlow Museum", returned: 2, passed: [(["Kell", "KELL"][i], 5)])
        researchers[i].post_call(Server.replies.log(id, passing))
      })

      expect answers.count(answer => answer.status() == 200) == 1
      expect answers.count(answer => answer.contains("in the book already, as no. 1.")) == 1
      book = researchers[0].send(Server.collections.open(id))
      expect book.replies.size == 1 and book.names.by_id.size == 2
    })
  })
}

test "a reply is saved once, even if the server crashes or its disk fails" {
  play(() => {
    (ann, id) = (joined("ann"), add_baskets(signed_in("officer")))
    same_call = ann.with_header("idempotency-key", "first-reply")
    logging = Server.replies.log(id, reply_from("Harlow Museum", returned: 7))
    _ = simulate(() => same_call.post_call(logging))
    expect same_call.send(logging) == 1
    kill()
    start([])
    expect totals(ann, id) == (7, 0, 33)
  })
}

// ## Through the page

test "the sum follows a reply as it's typed, and the book shows it afterward" with test_tabs {
  play(() => {
    _ = add_baskets(signed_in("officer"))
    tab = joined("ann").open_tab("/collections/1")
    begin_reply(tab, "harlow museum", "10")
    tab.type("Returned to the tribe", "3")
    tab.click("Add items passed elsewhere")
    tab.type("Passed to", "Kell College")
    tab.type("How many", "25")
    tab.type("Year", "1931")
    expect tab.texts(css(".tally dd")) == ["40", "10", "3", "25"]
    expect tab.is_visible("That leaves 2 items to explain.")
    tab.click("Log the reply")

    expect balance(tab) == ["3", "10", "27", "40"]
    expect rows(tab)
      == ["Harlow Museum | 40 | 25 | 3 | 10 | 2", "Kell College | 25 | 0 | 0 | 0 | 25"]
    tab.click("Correspondence")
    expect tab.texts(css(".correspondence .legend > span"))
      == ["Holds 10", "Returned 3", "Passed 25 to Kell College in 1931"]
    expect tab.is_visible("Logged by ann on Mar 1, 2027")
  })
}

test "a reply that claims too much is explained, and can be set aside" with test_tabs {
  play(() => {
    _ = add_baskets(signed_in("officer"))
    tab = joined("ann").open_tab("/collections/1")
    begin_reply(tab, "Harlow Museum", "43")
    expect tab.is_visible("That's 3 items more than it's known to have received.")
    tab.click("Log the reply")
    expect tab.has_text(css("form"), "This doesn't add up.") and tab.value("Held there now") == "43"
    tab.click("Set it aside")
    tab.click("Log the reply")
    expect balance(tab) == ["0", "0", "40", "40"]
    tab.click("Correspondence")
    expect tab.is_visible("Set aside")
  })
}

test "a reply with no figures is kept, and the correspondence is in date order" with test_tabs {
  play(() => {
    (ann, id) = (joined("ann"), add_baskets(signed_in("officer")))
    log_reply(ann, id, reply_from("Harlow Museum", held: 9))
    tab = ann.open_tab("/collections/1")
    begin_reply(tab, "Harlow Museum", "")
    tab.type("Date on the reply", "2026-12-24")
    expect tab.has_text(css(".tally"), "A reply with a later date says what's held there now")
    tab.click("It gives figures")
    tab.click("Log the reply")
    expect balance(tab) == ["0", "9", "31", "40"]
    tab.click("Correspondence")
    expect tab.texts(css("h3"))
      == ["Reply no. 1, from Harlow Museum", "Reply no. 2, from Harlow Museum"]
  })
}

test "an open form follows a colleague's reply, and a lost answer logs nothing twice"
    with test_tabs {
  play(() => {
    (ann, bo, id) = (joined("ann"), joined("bo"), add_baskets(signed_in("officer")))
    tab = ann.open_tab("/collections/1")
    begin_reply(tab, "Harlow Museum", "10")
    log_reply(bo, id, reply_from("Harlow Museum", returned: 29))
    expect becomes_true(15s, () => tab.is_visible("That leaves 1 item to explain."))
    tab.set_network(:lost_reply(1))
    tab.click("Log the reply")
    wait(45s)
    expect balance(tab) == ["29", "10", "1", "40"]
    expect ann.send(Server.collections.open(id)).replies.size == 2
  })
}

test "the form shows the returns and transfers that are counted already" with test_tabs {
  play(() => {
    (ann, id) = (joined("ann"), add_baskets(signed_in("officer")))
    log_reply(ann, id, reply_from("Harlow Museum", returned: 3, passed: [("Kell", 25)]))
    log_reply(ann, id, reply_from("Kell", returned: 8))
    tab = ann.open_tab("/collections/1/reply?from=1")
    tab.type("Date on the reply", "2027-03-01")
    expect tab.texts(css(".tally .legend > span")) == ["Returned 3", "Passed 25 to Kell"]
  })
}

test "a new reply's date starts blank and is required, and a correction's starts as it's saved"
    with test_tabs {
  play(() => {
    (_, _, ben) = new_office()
    tab = ben.open_tab("/collections/1/reply?from=2")
    expect tab.value("Date on the reply") == ""
    tab.type("What it says", "All ten are here.")
    tab.type("Held there now", "10")
    if each(false, true) { tab.click("It gives figures") }
    tab.click("Log the reply")
    expect tab.is_focused("Date on the reply")
    expect ben.send(Server.collections.open(1)).replies.size == 1

    tab.type("Date on the reply", "2026-04-01")
    tab.click("Log the reply")
    expect ben.send(Server.collections.open(1)).replies.map(it => "{it.entry.dated}")
      == ["2026-03-01", "2026-04-01"]
    tab.visit("/collections/1/replies/1")
    expect tab.value("Date on the reply") == "2026-03-01"
  })
}
