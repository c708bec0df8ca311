import calls { Seen }
import test_tabs { BrowserTab, css }
import server/scenarios { TestClient, wait }
import ../share/book { ReplyVersion }
import ../share/reply_form { ReplyForm }
import ./helpers/accounts { joined, signed_in }
import ./helpers/busy_office { bremer, busy_office }
import ./helpers/calendar { day }
import ./helpers/entries { add_baskets, harlow, log_letter, log_reply, reply_from }
import ./helpers/screens { rows }
import ./letters
import ./main { play }
import ./replies

with scenarios

fn progress(reader: TestClient) -> List<Progress> {
  reader.send(Server.leads.in_collection(1)).map(lead => lead.progress)
}

// Leaves out each row's buttons.
fn shown_leads(tab: BrowserTab) -> List<Text> {
  rows(tab, ".leads").map(row => Text(row.cut_last('|').0.trim()))
}

test "a lead follows the correspondence, until nothing is left to explain" {
  play(() => {
    (ann, id) = (joined("ann"), add_baskets(signed_in("officer")))
    expect progress(ann) == [:not_written]
    log_letter(ann, id, harlow, "2026-12-30")
    expect progress(ann) == [:overdue(day("2026-12-30"))]
    log_reply(ann, id, ReplyForm { ..reply_from(harlow, dated: "2027-01-05"), figures: none })
    expect progress(ann) == [:waiting(day("2027-01-05"))]
    log_reply(ann, id, reply_from(harlow, held: 39))
    expect progress(ann) == [:answered(day("2027-02-01"))]
    wait(1s)
    log_letter(ann, id, harlow, "2027-02-01")
    expect progress(ann) == [:waiting(day("2027-02-01"))]
    log_reply(ann, id, reply_from(harlow, held: 40, dated: "2027-02-20"))
    expect progress(ann).is_empty()
  })
}

test "a letter is overdue after its sixtieth day" {
  play(() => {
    (ann, id) = (joined("ann"), add_baskets(signed_in("officer")))
    log_letter(ann, id, harlow, "2026-12-31")
    expect progress(ann) == [:waiting(day("2026-12-31"))]
    wait(24h)
    expect progress(signed_in("ann")) == [:overdue(day("2026-12-31"))]
  })
}

test "what's struck out, or is about another collection, isn't contact" {
  play(() => {
    (ann, officer) = (joined("ann"), signed_in("officer"))
    (id, other) = (add_baskets(officer), add_baskets(officer))
    log_letter(ann, other, harlow, "2027-02-01")
    log_letter(ann, id, harlow, "2027-02-01")
    ann.send(Server.letters.set_struck(id, 1, true))
    log_reply(ann, id, reply_from(harlow, held: 1))
    ann.send(
      Server.replies.set_standing(id, Seen.of(ReplyVersion { number: 1, revision: 0 }), :struck)
    )
    expect progress(ann) == [:not_written]
  })
}

test "the lists put those that are due first, and then go by the count" with test_tabs {
  play(() => {
    tab = busy_office().1.open_tab("/collections/1")
    expect shown_leads(tab) == [
      "Bremer Völkerkundemuseum | 30 | No answer since Oct 1, 2026",
      "Harlow Museum of Natural History | 12 | Replied in part on Sep 14, 2026",
      "Orrin County Historical Society | 9 | Replied in part on Feb 10, 2027",
      "Ashby & Tate, dealers | 16 | Waiting since Feb 15, 2027",
    ]

    tab.click("Write next")
    expect tab.texts(css(".leads .shortfall")) == ["63", "30", "12", "9", "16"]
    expect shown_leads(tab)[0]
      == "Orrin County Historical Society | Agency doctor’s collection | 63 | Not written to yet"
  })
}

test "a researcher works through a lead from the list" with test_tabs {
  play(() => {
    tab = busy_office().1.open_tab("/next")
    tab.click("Write to {bremer} about The Whitcomb expedition")
    tab.click("Log it as sent")
    expect shown_leads(tab)[2] == "{bremer} | 30 | Waiting since Mar 1, 2027"
    tab.click("Log a reply from {bremer} about The Whitcomb expedition")
    tab.type("Date on the reply", "2027-03-01")
    tab.type("What it says", "All thirty are in the depot.")
    tab.type("Held there now", "30")
    tab.click("Log the reply")
    expect tab.texts(css(".leads .shortfall")) == ["12", "9", "16"]
    tab.visit("/collections/2")
    expect tab.is_visible("Every item in this collection is accounted for.")
  })
}
