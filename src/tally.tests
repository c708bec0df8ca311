// What the page says of a reply before it's saved or counted has to be what the server then does.
import random { Rng }
import test_tabs { BrowserTab, css }
import server/scenarios { TestClient }
import ../share/directory { NameIndex }
import ../share/reply_form { ReplyForm }
import ./collections
import ./helpers/accounts { joined, signed_in }
import ./helpers/entries { add_baskets, correcting, harlow, kell, log_reply, reply_from, totals }
import ./helpers/screens { add_transfer, begin_reply }
import ./helpers/small_books { after_handover, log_loan, new_office, the_handover }
import ./main { play }
import ./replies

with scenarios

fn verdict(tab: BrowserTab) -> Text { tab.texts(css(".tally .alert")).join(" / ") }

test "the sum refuses an earlier reply that held too many, which can be set aside" with test_tabs {
  play(() => {
    (ann, id) = (joined("ann"), add_baskets(signed_in("officer")))
    log_reply(ann, id, reply_from(harlow, held: 30, dated: "2026-09-01"))
    tab = ann.open_tab("/collections/1")
    begin_reply(tab, harlow, "41")
    tab.type("Date on the reply", "2026-01-01")
    too_many = "Harlow Museum would have held 41, out of 40 known to have reached it."
    expect verdict(tab) == "This doesn't add up. {too_many}"
    tab.click("Set it aside")
    tab.click("Log the reply")
    expect tab.texts(css(".danger .set-aside")) == ["Reply no. 2 is set aside. {too_many}"]
    expect totals(ann, id) == (0, 30, 10)
  })
}

test "the sum names the reply that a correction would break" with test_tabs {
  play(() => {
    tab = log_loan().open_tab("/collections/1/replies/1")
    if each(true, false) { tab.type("How many", "9") } else { tab.click("It gives figures") }
    expect verdict(tab).starts_with("Reply no. 2 would no longer add up. Kell would have 10")
  })
}

test "the sum doesn't count what an institution passes to itself" with test_tabs {
  play(() => {
    tab = log_loan().open_tab("/collections/1/replies/2")
    tab.type("Passed to", "kell")
    expect tab.texts(css(".tally dd")).is_empty()
    expect verdict(tab) == "An institution can't pass items to itself."
  })
}

test "the sum says that a reply which is set aside is saved whatever it claims" with test_tabs {
  play(() => {
    (ann, id) = (joined("ann"), add_baskets(signed_in("officer")))
    _ = ann.send(Server.replies.log(id, reply_from(harlow, held: 50), is_set_aside: true))
    tab = ann.open_tab("/collections/1/replies/1")
    expect tab.has_text(css(".tally"), "It's saved either way, and stays set aside.")
  })
}

test "the sum counts a handover once, and warns of a reply that doesn't fit with it"
    with test_tabs {
  play(() => {
    (_, ben) = after_handover()
    tab = ben.open_tab("/collections/1")
    begin_reply(tab, harlow, "18")
    expect tab.has_text(css("form"), "A reply's returns first confirm its writer's handovers")
    tab.type("Date on the reply", "2026-09-15")
    for returned in ["12", "0"] {
      tab.type("Returned to the tribe", returned)
      expect tab.texts(css(".tally dd")) == ["40", "18", "12", "10"]
      expect verdict(tab) == "That leaves nothing to explain."
    }

    expect tab.is_visible("Handed over 12 on Sep 1, 2026")
    (held, dated) = each(("30", "2026-09-15"), ("11", "2026-08-01"))
    tab.type("Held there now", held)
    tab.type("Date on the reply", dated)
    expect tab.has_text(css(".tally .danger"), the_handover)
    tab.click("Log the reply")
    expect tab.has_text(css(".form-error"), the_handover)
    tab.click("Set it aside")
    tab.click("Log the reply")
    expect tab.has_text(css(".danger .set-aside"), the_handover)
    expect totals(ben) == (12, 18, 10)
  })
}

test "switching off a stranger's figures takes away the sum, and the offer to set it aside"
    with test_tabs {
  play(() => {
    (_, _, ben) = new_office()
    tab = ben.open_tab("/collections/1/reply")
    tab.type("From", "Orrin Gallery")
    tab.type("Date on the reply", "2026-06-01")
    tab.type("What it says", "Two went on.")
    tab.type("Held there now", "0")
    add_transfer(tab, ["Pell Library", "2"])
    expect tab.texts(css(".tally dd")) == ["0", "0", "0", "2"]
    expect verdict(tab) == "That's 2 items more than it's known to have received."
    expect tab.is_visible("Set it aside")

    tab.click("It gives figures")
    expect tab.texts(css(".tally dd")).is_empty() and not tab.is_visible("Set it aside")
    tab.click("Log the reply")
    book = ben.send(Server.collections.open(1))
    expect book.replies[1].entry.figures is none
    expect book.names.by_id.values() == [harlow, kell, "Orrin Gallery"]
  })
}

// ## Any reply, on either form

const sites: List<Text> = [harlow, "Kell", "Orrin"]

// Each step has its own day, so that none is refused as a repeat.
fn drawn_reply(edit rng: Rng, step: Int) -> ReplyForm {
  (from, to, passed) = (rng.below(3), rng.below(3), 10 * rng.below(3))
  reply_from(
    sites[from],
    held: 10 * rng.below(if from == 0 { 7 } else { 2 }),
    passed: if passed > 0 { [(sites[to], passed)] } else { [] },
    dated: "2026-0{1 + rng.below(9)}-{10 + step}",
  )
}

fn fill_in(tab: BrowserTab, reply: ReplyForm) {
  figures = reply.figures else never
  tab.type("From", reply.from)
  tab.type("Date on the reply", "{reply.dated}")
  tab.type("Held there now", "{figures.held}")
  if tab.is_visible("Remove transfer 1") { tab.click("Remove transfer 1") }
  for transfer in figures.transfers {
    tab.click("Add items passed elsewhere")
    tab.type("Passed to", transfer.to)
    tab.type("How many", "{transfer.count}")
  }
}

// Sends what the form would, and returns whether it was saved.
fn is_saved(ann: TestClient, corrects: Int?, reply: ReplyForm) -> Bool {
  number = corrects else return ann.post_call(Server.replies.log(1, reply)).status() == 200
  book = ann.send(Server.collections.open(1))
  was = ReplyForm.of(book.replies[number - 1].entry, book.names)
  ann.post_call(correcting(number, was, reply)).status() == 200
}

// This needs Chromium, so it draws from a few seeds in place of hundreds of generated runs.
test "the sum warns just when saving is refused, and otherwise is what's saved" with test_tabs {
  set_time_limit(3m)
  seed = each(1, 2, 3, 4)
  play(() => {
    ann = log_loan()
    tab = ann.open_tab("/collections/1/reply")
    var rng = random.new(seed), warnings = List<Bool>()
    for step in 0..15 {
      (corrects, reply) = ([none, some(1), some(2)][rng.below(3)], drawn_reply(edit rng, step))
      tab.visit(
        if corrects is some(number) {
          "/collections/1/replies/{number}"
        } else {
          "/collections/1/reply"
        }
      )
      fill_in(tab, reply)
      (warns, sum) = (tab.count(css(".tally .danger")) > 0, tab.texts(css(".tally dd")))
      expect is_saved(ann, corrects, reply) == not warns
      warnings.push(warns)
      if warns { continue }
      book = ann.send(Server.collections.open(1))
      saved = book.trail().account(NameIndex(book.names).find(reply.from) else never)
      expect sum == [saved.received, saved.held, saved.returned, saved.passed].map(it => "{it}")
    }

    expect warnings.has(true) and warnings.has(false)
  })
}
