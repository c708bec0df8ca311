// What the page says of a reply before it's saved or counted has to be what the server then does.
import test_tabs { BrowserTab, css }
import server/scenarios
import ./account { joined, signed_in }
import ./collections { add_baskets }
import ./loans { log_loan }
import ./main { play }
import ./replies { begin_reply, log_reply, reply_from, totals }

with scenarios

const harlow = "Harlow Museum"

fn verdict(tab: BrowserTab) -> Text { tab.texts(css(".tally .alert")).join(" / ") }

test "the sum refuses an earlier reply that held too many, which can be set aside" with test_tabs {
  play(() => {
    (ann, id) = (joined("ann"), add_baskets(signed_in("officer")))
    log_reply(ann, id, reply_from(harlow, held: 30, dated: "2026-09-01"))
    tab = ann.open_tab("/collections/1")
    begin_reply(tab, harlow, "41")
    tab.type("Date on the reply", "2026-01-01")
    too_many = "Harlow Museum would have held 41, out of 40 known to have reached it."
    expect verdict(tab) == "This doesn't add up. {too_many}"
    tab.click("Set it aside")
    tab.click("Log the reply")
    expect tab.texts(css(".danger .set-aside")) == ["Reply no. 2 is set aside. {too_many}"]
    expect totals(ann, id) == (0, 30, 10)
  })
}

test "the sum names the reply that a correction would break" with test_tabs {
  play(() => {
    tab = log_loan().open_tab("/collections/1/replies/1")
    if each(true, false) { tab.type("How many", "9") } else { tab.click("It gives figures") }
    expect verdict(tab).starts_with("Reply no. 2 would no longer add up. Kell would have 10")
  })
}

test "the sum doesn't count what an institution passes to itself" with test_tabs {
  play(() => {
    tab = log_loan().open_tab("/collections/1/replies/2")
    tab.type("Passed to", "kell")
    expect tab.texts(css(".tally dd")).is_empty()
    expect verdict(tab) == "An institution can't pass items to itself."
  })
}

test "the sum says that a reply which is set aside is saved whatever it claims" with test_tabs {
  play(() => {
    (ann, id) = (joined("ann"), add_baskets(signed_in("officer")))
    _ = ann.send(Server.replies.log(id, reply_from(harlow, held: 50), is_set_aside: true))
    tab = ann.open_tab("/collections/1/replies/1")
    expect tab.has_text(css(".tally"), "It's saved either way, and stays set aside.")
  })
}
