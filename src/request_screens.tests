// Requests and handovers, as people see and enter them.
import test_tabs { BrowserTab, css }
import server/scenarios { wait }
import ./collections
import ./helpers/accounts { joined }
import ./helpers/entries {
  answer, asking_for, hand_over, harlow, log_reply, reply_from, to_bring_home, totals,
}
import ./helpers/screens { balance, rows }
import ./helpers/small_books { after_handover, new_office, office_with_note }
import ./main { play }

with scenarios

fn papers(tab: BrowserTab) -> List<Text> { tab.texts(css(".correspondence > li")) }

const entered = "Entered by Preservation Officer on Jan 8, 2027"

test "a researcher reads requests, outcomes and handovers, but can't change them" with test_tabs {
  play(() => {
    (officer, ben) = after_handover()
    answer(officer, :agreed, "2026-07-01")
    tab = ben.open_tab("/collections/1?tab=correspondence")
    tab.click("Read the letter")
    expect papers(tab)[..3] == [
      "{harlow} handed over 12 items, on request no. 1 Sep 1, 2026 {entered}",
      "{harlow} agreed to request no. 1 Jul 1, 2026 {entered}",
      "Request no. 1, to {harlow} Open Overdue Jun 1, 2026 Asks for 20 items. Agreed on Jul 1, 2026. "
        + "12 handed over by Sep 1, 2026. 8 outstanding. Read the letter Please send them home. {entered}",
    ]
  })
}

test "Correspondence marks just the requests that are overdue, until they're agreed"
    with test_tabs {
  play(() => {
    (officer, ben) = after_handover()
    _ = officer.send(asking_for(5, dated: "2026-10-10"))  // This was 90 days ago.
    tab = ben.open_tab("/collections/1?tab=correspondence")
    expect tab.texts(css(".correspondence .badge")) == ["Open", "Open", "Overdue"]
    answer(officer, :agreed, "2026-12-01")
    wait(10s)
    expect tab.texts(css(".correspondence .badge")) == ["Open", "Open"]
    tab.close()
    wait(24h)
    expect ben.open_tab("/collections/1?tab=correspondence").texts(css(".correspondence .badge"))
      == ["Open", "Overdue", "Open"]
  })
}

test "an officer strikes out a handover and then its request, and both stay in view"
    with test_tabs {
  play(() => {
    _ = after_handover()
    tab = joined("cy", :officer).open_tab("/collections/1?tab=correspondence")
    expect not tab.is_visible("Strike out request no. 1")
    tab.click("Strike out the handover of 12 items on Sep 1, 2026 (request no. 1)")
    tab.click("Strike it out")
    expect balance(tab) == ["0", "30", "10", "40"]
    tab.click("Strike out request no. 1")
    tab.click("Strike it out")
    signed = "{entered}, and struck out by cy on Jan 8, 2027"
    expect papers(tab)[..2] == [
      "{harlow} handed over 12 items, on request no. 1 Struck out Sep 1, 2026 {signed}",
      "Request no. 1, to {harlow} Struck out Jun 1, 2026 Asks for 20 items. Read the letter {signed}",
    ]
  })
}

test "a handover counts in the drawing, the accounts and a letter of inquiry" with test_tabs {
  play(() => {
    (_, ben) = after_handover()
    log_reply(ben, 1, reply_from(harlow, held: 25, dated: "2026-08-01"))
    tab = ben.open_tab("/collections/1")
    expect tab.texts(css(".fates"))[0] == "12 returned, 13 held"
    expect rows(tab)[0] == "{harlow} | 40 | 10 | 12 | 13 | 5"
    tab.click("Write to {harlow} about Baskets")
    expect tab.value("Letter").contains(
      "Your replies and handovers come to 13 held, 12 returned and 10 passed on, which leaves 5 items"
    )
  })
}

// ## Asking

const ask_harlow = "Ask Harlow Museum for items from Baskets"

test "a request is drafted for its count, without the note, and is copied, printed and logged"
    with test_tabs {
  play(() => {
    (officer, ben) = office_with_note()
    tab = officer.open_tab("/bring-home")
    tab.click(ask_harlow)
    expect tab.value("Letter").contains("return 30 items")
    tab.type("How many items", "20")
    tab.type("Date on the letter", "2026-06-01")
    drafted = tab.value("Letter")
    expect drafted.contains("“Baskets”. We ask that you return 20 items")
    expect not drafted.contains("winter") and tab.count(css(".alert")) == 0
    tab.click("Copy")
    expect tab.copied() == drafted
    tab.set_printing(true)
    expect tab.screen().contains("return 20 items") and tab.screen().contains("June 1, 2026")
    tab.set_printing(false)
    tab.click("Log it as sent")
    expect ben.send(Server.collections.open(1)).requests.map(it => it.asking.text) == [drafted]
    expect to_bring_home(ben) == ["{harlow}: 30, 20, 10, overdue"]
  })
}

test "an edited letter is kept when its count changes, or is refused" with test_tabs {
  play(() => {
    (officer, _) = office_with_note()
    tab = officer.open_tab("/collections/1/ask/1")
    tab.type("Letter", "Please send all thirty.")
    tab.type("How many items", "25")
    expect tab.is_visible("You've edited the letter, so check that it asks for 25 items.")
    _ = officer.send(asking_for(30))
    tab.click("Log it as sent")
    expect tab.has_text(css(".field-error"), "holds 30, with 30 outstanding.")
    expect tab.value("Letter") == "Please send all thirty."
  })
}

test "no form is offered to a researcher, or where there's nothing to ask for" with test_tabs {
  play(() => {
    (officer, ben) = after_handover()
    tab = ben.open_tab("/bring-home")
    expect tab.count(css(".holdings .button")) == 0
    tab.visit("/collections/1/ask/1")
    expect tab.is_visible("Only the preservation officer can do this.")
    for to in [2, 3] {
      expect officer.open_tab("/collections/1/ask/{to}")
        .is_visible("There's nothing left to ask for there.")
    }
  })
}

// ## Recording what comes of it

const record_handover = "Record handover on request no. 1 about Baskets"

test "each outcome is recorded with its date and words" with test_tabs {
  play(() => {
    tab = after_handover().0.open_tab("/collections/1?tab=correspondence")
    (choice, heading, stage) = each(
      ("agreed", "{harlow} agreed to request no. 1", "Open"),
      ("declined", "{harlow} declined request no. 1", "Declined"),
      ("withdrawn", "Request no. 1, to {harlow}, was withdrawn", "Withdrawn"),
    )

    tab.click("Record outcome of request no. 1 about Baskets")
    tab.type("Outcome", choice)
    tab.type("Date", "2026-12-01")
    tab.type("Words, if any", "By telephone.")
    tab.click("Record it")
    tab.click("Correspondence")
    expect papers(tab)[0] == "{heading} Dec 1, 2026 By telephone. {entered} Strike out"
    expect tab.texts(css(".correspondence .badge")) == [stage]
    expect tab.is_visible(record_handover) == (stage == "Open")
  })
}

test "a handover's count and date are refused at their own fields" with test_tabs {
  play(() => {
    tab = after_handover().0.open_tab("/collections/1")
    tab.click(record_handover)
    tab.type("Items handed over", "9")
    tab.type("Date", "2026-10-01")
    tab.click("Record it")
    expect tab.texts(css(".field-error")) == ["That's more than the 8 outstanding."]
    tab.type("Items handed over", "8")
    tab.type("Date", "2026-05-31")
    tab.click("Record it")
    expect tab.texts(css(".field-error")) == ["That's before the request's date, 2026-06-01."]
    tab.type("Date", "2026-10-01")
    tab.click("Record it")
    expect balance(tab) == ["20", "10", "10", "40"]
  })
}

test "a handover that a reply has reported waits for its date, and then counts once"
    with test_tabs {
  play(() => {
    (officer, ben) = office_with_note()
    _ = officer.send(asking_for(20))
    log_reply(ben, 1, reply_from(harlow, held: 18, returned: 12, dated: "2026-10-01"))
    tab = officer.open_tab("/collections/1")
    tab.click(record_handover)
    tab.type("Items handed over", "12")
    tab.click("Record it")
    expect totals(ben) == (12, 18, 10)
    expect ben.send(Server.collections.open(1)).handovers.is_empty()
    expect tab.value("Date") == "" and tab.is_focused("Date")
    expect tab.is_visible("The day the items were handed over.")

    tab.type("Date", "2026-09-01")
    tab.click("Record it")
    expect totals(ben) == (12, 18, 10)
    expect ben.send(Server.collections.open(1)).handovers.map(it => "{it.dated}") == ["2026-09-01"]
    tab.click("Record outcome of request no. 1 about Baskets")
    expect tab.value("Date") == ""
  })
}

test "a handover's form says if its request is closed, or isn't there" with test_tabs {
  play(() => {
    (officer, _, _) = new_office()
    _ = officer.send(asking_for(20))
    answer(officer, :declined, "2026-07-01")
    tab = officer.open_tab("/collections/1/requests/1/handover")
    expect tab.is_visible("This request is no longer open.")
    tab.visit("/collections/1/requests/9/handover")
    expect tab.is_visible("That request isn't in the book.")
  })
}

type Mishap = double_click | lost_answer | long_outage

test "a handover that's sent twice counts once" with test_tabs {
  play(() => {
    (officer, ben) = after_handover()
    tab = officer.open_tab("/collections/1/requests/1/handover")
    tab.type("Items handed over", "4")
    tab.type("Date", "2027-01-08")
    mishap = each(Mishap.double_click, :lost_answer, :long_outage)
    if mishap is :double_click {
      tab.double_click("Record it")
    } else {
      tab.set_network(:lost_reply(if mishap is :lost_answer { 1 } else { 1000 }))
      tab.click("Record it")
    }

    wait(45s)
    if mishap is :long_outage {
      tab.set_network(:ok)
      wait(45s)
      tab.click("Record it")
      expect tab.has_text(css("form"), "Your earlier try was saved")
    } else {
      expect tab.address() == "/collections/1"
    }

    expect totals(ben) == (16, 14, 10)
  })
}

test "an officer is stopped once if another handover was recorded while they typed" with test_tabs {
  play(() => {
    (officer, ben) = after_handover()
    tab = joined("cy", :officer).open_tab("/collections/1/requests/1/handover")
    tab.type("Items handed over", "4")
    tab.type("Date", "2027-01-08")
    hand_over(officer, 4, dated: "2027-01-08")
    wait(10s)
    tab.click("Record it")
    expect totals(ben) == (16, 14, 10) and tab.has_text(css("hgroup"), "4 outstanding.")
    wait(2s)
    tab.click("Record it")
    expect totals(ben) == (20, 10, 10)
  })
}
