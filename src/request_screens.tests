// Requests and handovers, as people see and enter them.
import test_tabs { BrowserTab, css }
import server/scenarios
import ./collections { balance }
import ./main { play }
import ./people { invited }
import ./requests { after_handover, answer, harlow }

with scenarios

fn papers(tab: BrowserTab) -> List<Text> { tab.texts(css(".correspondence > li")) }

const entered = "Entered by Preservation Officer on Jan 8, 2027"

test "a researcher reads requests, outcomes and handovers, but can't change them" with test_tabs {
  play(() => {
    (officer, ben) = after_handover()
    answer(officer, :agreed, "2026-07-01")
    tab = ben.open_tab("/collections/1?tab=correspondence")
    tab.click("Read the letter")
    expect papers(tab)[..3] == [
      "{harlow} handed over 12 items, on request no. 1 Sep 1, 2026 {entered}",
      "{harlow} agreed to request no. 1 Jul 1, 2026 {entered}",
      "Request no. 1, to {harlow} Open Jun 1, 2026 Asks for 20 items. Agreed on Jul 1, 2026. "
        + "12 handed over by Sep 1, 2026. 8 outstanding. Read the letter Please send them home. {entered}",
    ]
  })
}

test "an officer strikes out a handover and then its request, and both stay in view"
    with test_tabs {
  play(() => {
    _ = after_handover()
    tab = invited("cy", :officer).0.open_tab("/collections/1?tab=correspondence")
    expect not tab.is_visible("Strike out request no. 1")
    tab.click("Strike out the handover of 12 items on Sep 1, 2026 (request no. 1)")
    tab.click("Strike it out")
    expect balance(tab) == ["0", "30", "10", "40"]
    tab.click("Strike out request no. 1")
    tab.click("Strike it out")
    signed = "{entered}, and struck out by cy on Jan 8, 2027"
    expect papers(tab)[..2] == [
      "{harlow} handed over 12 items, on request no. 1 Struck out Sep 1, 2026 {signed}",
      "Request no. 1, to {harlow} Struck out Jun 1, 2026 Asks for 20 items. Read the letter {signed}",
    ]
  })
}
