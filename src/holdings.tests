// Each scene starts on 8 January 2027. Harlow holds 30 of the 40 Baskets, and passed 10 to Kell.
import test_tabs { BrowserTab, css }
import server/scenarios { kill, start }
import ./helpers/busy_office { busy_office }
import ./helpers/entries {
  answer, asking_for, hand_over, harlow, kell, kell_id, log_reply, reply_from, to_bring_home,
  totals,
}
import ./helpers/screens { rows }
import ./helpers/small_books { after_handover, correct_held, office_with_note }
import ./holdings
import ./leads
import ./main { play }
import ./requests

with scenarios

fn badges(tab: BrowserTab) -> List<Text> { tab.texts(css(".collections .badge")) }

test "a row follows a request and its handovers" {
  play(() => {
    (officer, ben) = office_with_note()
    _ = officer.send(asking_for(20))
    expect to_bring_home(ben) == ["{harlow}: 30, 20, 10, overdue"]
    hand_over(officer, 12)
    expect to_bring_home(ben) == ["{harlow}: 18, 8, 10, overdue"]
    hand_over(officer, 8, dated: "2026-10-01")
    kill()
    start([])
    expect to_bring_home(ben) == ["{harlow}: 10, 0, 10"]
  })
}

test "the ninety days run from the latest agreement or handover that stands" {
  play(() => {
    (officer, ben) = office_with_note()
    _ = officer.send(asking_for(20))
    is_handover = each(true, false)
    for (dated, is_overdue) in [
      ("2026-10-09", true), ("2026-10-10", false), ("2026-07-01", false),
    ] {
      if is_handover {
        hand_over(officer, 1, dated: dated)
      } else {
        answer(officer, :agreed, dated)
      }

      expect to_bring_home(ben)[0].ends_with("overdue") == is_overdue
    }

    officer.send(Server.requests.strike_event(1, 1, 2))
    expect to_bring_home(ben)[0].ends_with("overdue")
  })
}

test "an overdue request comes first, and the card follows until every item is home"
    with test_tabs {
  play(() => {
    (officer, ben) = office_with_note()
    log_reply(ben, 1, reply_from(kell, held: 10, dated: "2026-04-01"))
    _ = officer.send(asking_for(10, from: kell_id, dated: "2026-10-09"))
    _ = officer.send(asking_for(30, dated: "2026-10-10"))
    expect to_bring_home(ben) == ["{kell}: 10, 10, 0, overdue", "{harlow}: 30, 30, 0"]
    tab = ben.open_tab("/")
    expect badges(tab) == ["1 request overdue", "Every item accounted for"]
    answer(officer, :agreed, "2026-12-01")
    expect to_bring_home(ben) == ["{harlow}: 30, 30, 0", "{kell}: 10, 10, 0"]
    answer(officer, :declined, "2026-12-20", number: 2)
    expect to_bring_home(ben) == ["{harlow}: 30, 0, 30", "{kell}: 10, 10, 0"]
    expect hand_over(officer, 1, dated: "2026-12-30", number: 2) fails e
      and e.message == "That request is no longer open."

    _ = officer.send(asking_for(30, dated: "2026-12-21"))
    hand_over(officer, 10, dated: "2026-12-30")
    hand_over(officer, 30, dated: "2026-12-30", number: 3)
    expect totals(ben) == (40, 0, 0)
    expect to_bring_home(ben).is_empty() and ben.send(Server.leads.in_all()).is_empty()
    tab.reload()
    expect badges(tab) == ["Every item accounted for", "Every item home"]
    tab.click("Bring home")
    expect tab.is_visible("No items are known to be held, and none are outstanding.")
  })
}

test "a row with more outstanding than held is flagged, on both lists" with test_tabs {
  play(() => {
    (_, ben) = after_handover()
    correct_held(ben, 12)
    standing =
      "More is outstanding than is held. Overdue No. 1: 20 items asked for on Jun 1, 2026. "
        + "12 handed over by Sep 1, 2026. 8 outstanding."
    tab = ben.open_tab("/collections/1")
    expect rows(tab, ".holdings") == ["{harlow} | 0 | 8 | 0 | {standing}"]
    tab.visit("/bring-home")
    expect rows(tab, ".holdings") == ["{harlow} | Baskets | 0 | 8 | 0 | {standing}"]
  })
}

test "the whole book's list has a row for each collection and institution, with the most held first" {
  play(() => {
    found = busy_office().1.send(Server.holdings.in_all())
    expect found.map(it => (it.collection, it.held)) == [(1, 62), (1, 24), (1, 16), (1, 8), (2, 4)]
  })
}
