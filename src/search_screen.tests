// The search on Collections, as people see it.
import calls { Seen }
import test_tabs { BrowserTab, css }
import server/scenarios { anonymous, becomes_true, wait }
import ../share/request { RequestVersion }
import ./helpers/accounts { id_of, joined }
import ./helpers/calendar { day }
import ./helpers/entries { kell, log_letter, making }
import ./helpers/screens { balance }
import ./helpers/small_books { baskets_and_masks, correct_kells_reply, lot_note, new_office }
import ./letters
import ./main { play }
import ./notes
import ./people
import ./requests
import ./search

with scenarios

const box = "Search the book"

fn results(tab: BrowserTab) -> List<Text> { tab.texts(css(".results > li")) }
fn headings(tab: BrowserTab) -> List<Text> { tab.texts(css(".results h2")) }
fn cards(tab: BrowserTab) -> List<Text> { tab.texts(css(".collections h2")) }
fn open_part(tab: BrowserTab) -> List<Text> { tab.texts(css("[role=tab][aria-selected=true]")) }

test "each result says where and what it is, and links to its tab" with test_tabs {
  play(() => {
    tab = baskets_and_masks().1.open_tab("/")
    tab.type(box, "1904.17")
    expect tab.is_visible("4 entries match.") and cards(tab).is_empty()
    expect results(tab) == [
      "Baskets: Old record Whitcomb's ledger, lot 1904.17",
      "Baskets: Reply no. 1, from Harlow Museum Mar 1, 2026 Lot 1904.17 is in storage. Ten of 1904.17 went in exchange.",
      "Baskets: Letter to Harlow Museum Feb 1, 2026 Do you hold lot 1904.17?",
      "Masks: Reply no. 1, from Kell College Apr 1, 2026 Our Völkerkunde shelf has a tag marked 1904.17.",
    ]
    expect tab.texts(css("mark")) == List.filled(4, "1904.17")
    tab.click("Baskets: Reply no. 1, from Harlow Museum")
    expect tab.texts(css("h1")) == ["Baskets"] and open_part(tab) == ["Correspondence"]
    expect balance(tab) == ["12", "18", "10", "40"]
    tab.back()
    tab.click("Baskets: Old record")
    expect open_part(tab) == ["Trail"] and tab.is_visible("Whitcomb's ledger, lot 1904.17")
  })
}

test "the screen says when nothing matches, and a blank search shows the cards" with test_tabs {
  play(() => {
    tab = baskets_and_masks().1.open_tab("/")
    tab.type(box, " CRATES ")
    expect headings(tab) == ["Baskets: Harlow Museum handed over 12 items, on request no. 1"]
    expect tab.is_visible("1 entry matches.")
    tab.type(box, "VÖLKERKUNDE")
    expect headings(tab) == ["Masks: Reply no. 1, from Kell College"]
    tab.type(box, "baskets")
    expect headings(tab) == ["Baskets: Old record", "Baskets: Request no. 1, to Harlow Museum"]
    for typed in ["1904.*", "crates two", "Harlow"] {
      tab.type(box, typed)
      expect tab.is_visible("Nothing in the book matches.") and results(tab).is_empty()
    }

    tab.type(box, each("", "  ", "\u{3000}"))
    expect cards(tab) == ["Baskets", "Masks"] and not tab.is_visible("Nothing in the book matches.")
  })
}

test "a pasted letter is found by its words as they're typed, and shown as it was written"
    with test_tabs {
  play(() => {
    (_, _, ben) = new_office()
    pasted = "Whitcomb’s “cata\u{ad}logue” has accession\nnumber 88–12,  lot\u{a0}1904.99."
    log_letter(ben, 1, kell, "2026-05-01", text: pasted)
    tab = ben.open_tab("/")
    for typed in [
      "\"catalogue\"", "accession number", "88-12, lot 1904.99", "has   accession", "Whitcomb's",
    ] {
      tab.type(box, typed)
      expect headings(tab) == ["Baskets: Letter to Kell College"]
      excerpt = ben.send(Server.search.find(typed)).hits[0].excerpt
      expect excerpt.before + excerpt.matched + excerpt.after == pasted
    }

    expect tab.texts(css("mark")) == ["Whitcomb’s"]
    for typed in ["accessionnumber", "88.12"] {
      tab.type(box, typed)
      expect tab.is_visible("Nothing in the book matches.")
    }
  })
}

test "a pasted phrase finds typed words, but accents have to match" with test_tabs {
  play(() => {
    (_, _, ben) = new_office()
    log_letter(ben, 1, kell, "2026-05-01", text: "The curator's Völkerkunde list")
    tab = ben.open_tab("/")
    tab.type(box, "curator’s")
    expect tab.texts(css("mark")) == ["curator's"]
    tab.type(box, "volkerkunde")
    expect tab.is_visible("Nothing in the book matches.")
    for blank in ["\u{200b}", "\u{ad}", " \u{ad}\u{a0}\u{200b}"] {
      tab.type(box, blank)
      expect cards(tab) == ["Baskets"] and not tab.is_visible("Nothing in the book matches.")
    }
  })
}

test "open results follow what's struck out, set aside and corrected" with test_tabs {
  play(() => {
    (officer, ben) = baskets_and_masks()
    tab = officer.open_tab("/")
    tab.type(box, "1904.17")
    ben.send(Server.letters.set_struck(1, 1, true))
    correct_kells_reply(ben, "The tag reads 1904.71.")
    expect becomes_true(10s, () => tab.is_visible("3 entries match."))
    expect results(tab)[2].starts_with("Baskets: Letter to Harlow Museum Struck out")

    seen = Seen.of(RequestVersion { number: 1, revision: 1 })
    officer.send(Server.requests.record_outcome(1, seen, :declined, day("2026-12-01"), "No more."))
    officer.send(Server.requests.strike_event(1, 1, 1))
    officer.send(Server.requests.strike(1, 1))
    ben.send(making(:set_aside, 1))
    tab.type(box, "e")
    expect tab.texts(css(".results .badge"))
      == ["Its request is struck out", "Struck out", "Struck out", "Set aside"]
  })
}

test "of 60 results, the first 50 are listed" with test_tabs {
  play(() => {
    (_, ben) = baskets_and_masks()
    for number in 1..=60 {
      log_letter(ben, 2, kell, "2026-05-01", text: "Reminder {number}")
    }

    tab = ben.open_tab("/")
    tab.type(box, "reminder")
    expect tab.is_visible("60 entries match. These are the first 50.")
    expect tab.texts(css(".results .prose")) == List.filled_by(50, i => "Reminder {60 - i}")
  })
}

test "a visitor has no search box" with test_tabs {
  play(() => {
    _ = baskets_and_masks()
    tab = anonymous().open_tab("/")
    expect tab.is_visible("Sign in") and tab.count(css("[type=search]")) == 0
  })
}

test "an agreement ends a request's overdue mark, and is found by its words" with test_tabs {
  play(() => {
    tab = baskets_and_masks().0.open_tab("/collections/1?tab=correspondence")
    expect tab.texts(css(".correspondence .badge")) == ["Open", "Overdue"]
    tab.click("Record outcome of request no. 1 about Baskets")
    tab.type("Outcome", "agreed")
    tab.type("Date", "2026-12-01")
    tab.type("Words, if any", "The trustees voted yes")
    tab.click("Record it")
    tab.click("Correspondence")
    expect tab.texts(css(".correspondence .badge")) == ["Open"]
    tab.click("Collections")
    tab.type(box, "trustees")
    expect results(tab)
      == ["Baskets: Harlow Museum agreed to request no. 1 Dec 1, 2026 The trustees voted yes"]
  })
}

test "in an outage, an earlier phrase's results aren't shown for a new one" with test_tabs {
  play(() => {
    tab = baskets_and_masks().1.open_tab("/")
    tab.type(box, "1904.17")
    tab.set_network(:offline)
    tab.type(box, "crates")
    wait(45s)
    expect results(tab).is_empty() and not tab.is_visible("Nothing in the book matches.")
    tab.set_network(:ok)
    expect becomes_true(45s, () => tab.is_visible("1 entry matches."))
  })
}

// ## Cultural notes

test "an officer finds a note, and a researcher is sent nothing of it" with test_tabs {
  play(() => {
    (officer, ben) = baskets_and_masks()
    officer.send(Server.notes.add(1, lot_note))
    (hers, his) = (officer.open_tab("/"), ben.open_tab("/", browser: "ben's"))
    his.type(box, "1904.17")
    expect his.is_visible("4 entries match.") and not his.received_text().contains("winter")
    hers.type(box, "1904.17")
    expect hers.is_visible("5 entries match.")
    expect results(hers)[1] == "Baskets: Cultural note {lot_note}"
    hers.click("Baskets: Cultural note")
    expect open_part(hers) == ["Cultural notes"] and hers.is_visible(lot_note)
  })
}

test "only an officer finds a note's words across a line break" with test_tabs {
  play(() => {
    (officer, _, ben) = new_office()
    officer.send(Server.notes.add(1, "winter\ndance"))
    (hers, his) = (officer.open_tab("/"), ben.open_tab("/", browser: "ben's"))
    for tab in [hers, his] { tab.type(box, "winter dance") }
    expect headings(hers) == ["Baskets: Cultural note"]
    expect his.is_visible("Nothing in the book matches.")
  })
}

test "a search for a note's words isn't printed, put in the address or left on the device"
    with test_tabs {
  play(() => {
    (officer, _) = baskets_and_masks()
    officer.send(Server.notes.add(1, lot_note))
    tab = officer.open_tab("/")
    tab.type(box, "1904.17 is")
    tab.set_printing(true)
    expect headings(tab) == ["Baskets: Reply no. 1, from Harlow Museum"]
    expect not tab.is_visible("2 entries match.") and not tab.is_visible(box)
    tab.set_printing(false)
    expect tab.is_visible("2 entries match.") and tab.address() == "/"
    tab.reload()
    expect tab.value(box) == ""
  })
}

test "an officer who is made a researcher loses the notes from an open search" with test_tabs {
  play(() => {
    (officer, deputy) = (baskets_and_masks().0, joined("deputy", :officer))
    officer.send(Server.notes.add(1, lot_note))
    tab = deputy.open_tab("/")
    tab.type(box, "1904.17")
    expect tab.screen().contains("winter")
    officer.send(Server.people.set_role(id_of(officer, "deputy"), :researcher))
    expect becomes_true(30s, () => tab.is_visible("4 entries match."))
    expect not tab.screen().contains("winter")
  })
}
