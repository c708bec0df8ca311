// Replies that have to be judged together: loans that came back, and letters logged out of order.
import calls { Edit, ExportCall, Seen }
import tasks
import test_tabs { BrowserTab, css }
import server/scenarios { TestClient, kill, start, wait }
import ../share/book { Origin, ReplyVersion }
import ../share/reply { Standing }
import ../share/reply_form { ReplyForm }
import ./collections
import ./helpers/accounts { joined, signed_in }
import ./helpers/entries {
  add_baskets, baskets, correcting, harlow, log_reply, making, reply_from, totals,
}
import ./helpers/screens { balance, rows }
import ./helpers/small_books { log_loan }
import ./leads
import ./main { play }
import ./replies

with scenarios

fn correct_loan(ann: TestClient, held: Int, passed: [(Text, Int)] = [("Kell", 10)]) {
  was = reply_from(harlow, held: 30, passed: [("Kell", 10)])
  _ = ann.send(correcting(1, was, reply_from(harlow, held: held, passed: passed)))
}

fn to_write(reader: TestClient) -> List<(Text, Int)> {
  reader.send(Server.leads.in_collection(1)).map(lead => (lead.name, lead.unexplained))
}

test "a lender may hold what came back to it, and not one more" with test_tabs {
  play(() => {
    ann = log_loan()
    tab = ann.open_tab("/collections/1/replies/1")
    tab.type("Held there now", "41")
    expect tab.is_visible("That's 1 item more than it's known to have received.")
    tab.click("Save")
    expect tab.has_text(css("form"), "would have 51 held, returned or passed on, out of 50")

    tab.type("Held there now", "40")
    expect tab.texts(css(".tally dd")) == ["50", "40", "0", "10"]
    expect tab.is_visible("That leaves nothing to explain.")
    tab.click("Save")
    expect balance(tab) == ["0", "40", "0", "40"] and to_write(ann).is_empty()
    tab.click("Trail")
    expect rows(tab) == ["Harlow Museum | 50 | 10 | 0 | 40 | 0", "Kell | 10 | 10 | 0 | 0 | 0"]
  })
}

test "a lender may pass on what came back to it, whichever transfer is listed first" {
  play(() => {
    ann = log_loan()
    passed: List<(Text, Int)> = [("Orrin", 40), ("Kell", 10)]
    correct_loan(ann, 0, passed: if each(true, false) { passed } else { passed.reversed() })
    expect to_write(ann) == [("Orrin", 40)]
  })
}

test "the original count has to cover a loan that came back" {
  play(() => {
    (ann, officer) = (log_loan(), signed_in("officer"))
    correct_loan(ann, 40)
    expect officer.send(Server.collections.correct(1, Edit.of(baskets, Origin {
      ..baskets,
      count: 39,
    }))) fails e and e.message.contains("50 held, returned or passed on, out of 49")

    _ = officer.send(Server.collections.correct(1, Edit.of(baskets, Origin {
      ..baskets,
      count: 41,
    })))

    expect to_write(ann) == [(harlow, 1)]
  })
}

test "an earlier reply that's logged late can't have held more than reached its writer" {
  play(() => {
    (ann, id) = (joined("ann"), add_baskets(signed_in("officer")))
    log_reply(ann, id, reply_from(harlow, held: 30, dated: "2026-09-01"))
    too_many = reply_from(harlow, held: 41, dated: "2026-01-01")
    expect ann.send(Server.replies.log(id, too_many)) fails e
      and e.message
        == "This doesn't add up. Harlow Museum would have held 41, out of 40 known to have reached it."
    expect ann.send(Server.replies.log(id, too_many, is_set_aside: true)) == 2
    log_reply(ann, id, reply_from(harlow, held: 40, dated: "2026-01-01"))
    expect totals(ann, id) == (0, 30, 10)
  })
}

test "of two replies with one date, the one logged last says what's held, though counted first" {
  play(() => {
    (ann, id) = (joined("ann"), add_baskets(signed_in("officer")))
    log_reply(ann, id, reply_from(harlow, passed: [("Kell", 6)]))
    _ = ann.send(Server.replies.log(id, reply_from("Kell", held: 10), is_set_aside: true))
    log_reply(ann, id, reply_from("Kell", held: 5))
    log_reply(ann, id, reply_from(harlow, passed: [("Kell", 4)]))
    ann.send(making(:stands, 2))
    expect totals(ann, id) == (0, 5, 35)
  })
}

// ## Several replies in one step

fn making_all(standing: Standing, numbers: [Int], revision: Int = 0) -> ExportCall<()> {
  seen = Seen.of(numbers.map(number => ReplyVersion { number, revision }))
  Server.replies.set_standings(1, seen, standing)
}

fn set_aside(researcher: TestClient, reply: ReplyForm) {
  _ = researcher.send(Server.replies.log(1, reply, is_set_aside: true))
}

fn lenders_reply() -> ReplyForm { reply_from(harlow, held: 40, passed: [("Kell", 10)]) }

// Logs two true replies that only add up together.
fn set_loan_aside(logs_lender: TestClient, logs_borrower: TestClient) {
  _ = add_baskets(signed_in("officer"))
  set_aside(logs_lender, lenders_reply())
  set_aside(logs_borrower, reply_from("Kell", passed: [(harlow, 10)]))
}

// Each reply's standing, and who has changed it.
fn standings(reader: TestClient) -> List<(Standing, List<Text>)> {
  replies = reader.send(Server.collections.open(1)).replies
  replies.map(reply => (reply.standing, reply.history.map(it => it.replaced.name)))
}

test "a loan and its return are counted together, and set aside together" {
  play(() => {
    ann = joined("ann")
    set_loan_aside(ann, ann)
    for number in 1..=2 {
      expect ann.send(making(:stands, number)) fails e
        and e.message.starts_with("This doesn't add up.")
    }

    ann.send(making_all(:stands, each([1, 2], [2, 1])))
    kill()
    start([])
    expect totals(ann) == (0, 40, 0)
    for number in 1..=2 {
      expect ann.send(making(:set_aside, number, revision: 1)) fails e
        and e.message.starts_with("Reply no. {3 - number} would no longer add up.")
    }

    ann.send(making_all(:set_aside, [1, 2], revision: 1))
    expect to_write(ann) == [(harlow, 40)]
  })
}

test "only someone who may change each of the replies can count them together" {
  play(() => {
    (ann, bo, officer) = (joined("ann"), joined("bo"), signed_in("officer"))
    set_loan_aside(ann, bo)
    expect ann.send(making_all(:stands, [1, 2])) fails e and e.kind is :forbidden
    expect officer.send(making_all(:stands, [1, 2, 3])) fails e and e.kind is :not_found
    expect standings(ann) == [(:set_aside, []), (:set_aside, [])]
    officer.send(making_all(:stands, [1, 2]))
    by_officer: List<Text> = ["Preservation Officer"]
    expect standings(ann) == [(:stands, by_officer), (:stands, by_officer)]
  })
}

test "a loop is counted only once enough has reached it" {
  play(() => {
    (ann, id) = (joined("ann"), add_baskets(signed_in("officer")))
    one = reply_from(harlow, passed: [("Kell", 1)])
    log_reply(ann, id, one)
    set_aside(ann, reply_from("Kell", passed: [("Orrin", 9)]))
    set_aside(ann, reply_from("Orrin", passed: [("Kell", 9)]))
    expect ann.send(making_all(:stands, [2, 3])) fails e
      and e.message
        == "Reply no. 2 doesn't add up. Kell would have passed on 9 at once, out of 1 known to have reached it before that."
    expect standings(ann) == [(:stands, []), (:set_aside, []), (:set_aside, [])]

    _ = ann.send(correcting(1, one, reply_from(harlow, passed: [("Kell", 9)])))
    ann.send(making_all(:stands, [2, 3]))
    expect to_write(ann) == [(harlow, 31), ("Kell", 9)]
  })
}

test "nothing is counted if one of the replies has changed since it was shown" {
  play(() => {
    ann = joined("ann")
    set_loan_aside(ann, ann)
    _ = ann.send(correcting(1, lenders_reply(), ReplyForm { ..lenders_reply(), gist: "Found." }))
    expect ann.send(making_all(:stands, [2, 1])) fails e and e.code == "changed_elsewhere"
    expect standings(ann) == [(:set_aside, ["ann"]), (:set_aside, [])]
  })
}

test "a reply that's named twice changes once, and one that's counted already doesn't change" {
  play(() => {
    ann = log_loan()
    set_aside(ann, reply_from(harlow, held: 40, dated: "2027-02-20"))
    ann.send(making_all(:stands, [3, 1, 3]))
    expect standings(ann) == [(:stands, []), (:stands, []), (:stands, ["ann"])]
  })
}

test "two people count a loan while a third strikes half of it out, and one of them succeeds" {
  play(() => {
    (ann, officer) = (joined("ann"), signed_in("officer"))
    set_loan_aside(ann, ann)
    deputy = joined("di", :officer)
    simulate(only: [], () => {
      answers = tasks.map_index(3, i => match i {
        0 => ann.post_call(making_all(:stands, [1, 2]))
        1 => officer.post_call(making_all(:stands, [2, 1]))
        else => deputy.post_call(making(:struck, 2))
      })

      expect answers.count(answer => answer.status() < 300) == 1
      is_struck = answers[2].status() < 300
      expect standings(ann).map(it => (it.0, it.1.size))
        == if is_struck { [(:set_aside, 0), (:struck, 1)] } else { [(:stands, 1), (:stands, 1)] }
    })
  })
}

// ## The same, through the page

fn select_loan(tab: BrowserTab) {
  tab.click("Select no. 1")
  tab.click("Select no. 2")
}

test "a researcher selects a loan and its return, counts them and sets them aside" with test_tabs {
  play(() => {
    ann = joined("ann")
    set_loan_aside(ann, ann)
    tab = ann.open_tab("/collections/1?tab=correspondence")
    expect tab.is_disabled("Count selected") and tab.is_disabled("Set aside selected")
    tab.click("Select no. 1")
    tab.click("Count selected")
    expect tab.screen().contains("50 held, returned or passed on, out of 40")
    tab.click("Select no. 2")
    expect tab.is_visible("2 replies selected") and tab.is_disabled("Set aside selected")
    tab.click("Count selected")
    expect balance(tab) == ["0", "40", "0", "40"] and not tab.is_checked("Select no. 1")

    tab.click("Set aside no. 1")
    expect tab.screen().contains("Reply no. 2 would no longer add up.")
    select_loan(tab)
    tab.click("Set aside selected")
    expect balance(tab) == ["0", "0", "40", "40"]
    expect standings(ann) == [(:set_aside, ["ann", "ann"]), (:set_aside, ["ann", "ann"])]
  })
}

test "someone can select just the replies with figures that they may change" with test_tabs {
  play(() => {
    (ann, bo) = (joined("ann"), joined("bo"))
    set_loan_aside(ann, bo)
    log_reply(ann, 1, ReplyForm { ..reply_from("Orrin"), figures: none })
    log_reply(ann, 1, reply_from("Orrin"))
    ann.send(making(:struck, 4))
    anns = ann.open_tab("/collections/1?tab=correspondence")
    expect anns.count(css("[type=checkbox]")) == 1 and anns.is_visible("Select no. 1")

    tab = signed_in("officer").open_tab("/collections/1?tab=correspondence")
    select_loan(tab)
    tab.click("Count selected")
    tab.click(css(".correspondence > li:nth-child(3) summary"))
    tab.click(css(".correspondence > li:nth-child(4) summary"))
    counted = "Counted by Preservation Officer on Mar 1, 2027."
    expect tab.texts(css(".history > p")).count(it => it == counted) == 2
  })
}

test "a colleague's change to a selected reply stops the next press" with test_tabs {
  // The screen is out of date when they select, or when they press, or it changes in between.
  (is_selected_first, has_arrived) = each((false, false), (true, false), (true, true))
  play(() => {
    ann = joined("ann")
    set_loan_aside(ann, ann)
    tab = signed_in("officer").open_tab("/collections/1?tab=correspondence")
    if is_selected_first { select_loan(tab) }
    _ = ann.send(
      correcting(1, lenders_reply(), reply_from(harlow, held: 4, passed: [("Kell", 10)]))
    )
    if has_arrived { wait(15s) }
    if not is_selected_first { select_loan(tab) }
    tab.click("Count selected")
    expect totals(ann) == (0, 0, 40)
    tab.click("Count selected")
    expect balance(tab) == ["0", "4", "36", "40"]
  })
}

test "a colleague's change to another reply doesn't stop a selection" with test_tabs {
  play(() => {
    ann = joined("ann")
    set_loan_aside(ann, ann)
    log_reply(ann, 1, reply_from("Orrin"))
    tab = signed_in("officer").open_tab("/collections/1?tab=correspondence")
    select_loan(tab)
    ann.send(making(:struck, 3))
    wait(15s)
    tab.click("Count selected")
    expect balance(tab) == ["0", "40", "0", "40"]
  })
}
