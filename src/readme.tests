// The example in README.md, step by step.
import test_tabs { css, open_tab }
import server/scenarios
import ./helpers/accounts { sign_in_by_form }
import ./helpers/screens { balance, rows }
import ./main { play }

test "the example in README.md runs as shown" with scenarios, test_tabs {
  play(() => {
    tab = open_tab("/")
    sign_in_by_form(tab, "officer", "a-password")

    tab.click("Enter a collection")
    tab.type("Title", "Baskets")
    tab.type("First received by", "Harlow Museum")
    tab.type("Number of items", "40")
    tab.click("Enter it in the book")
    expect balance(tab) == ["0", "0", "40", "40"]

    tab.click("Log a reply")
    tab.type("From", "Harlow Museum")
    tab.type("Date on the reply", "2026-03-01")
    tab.type("What it says", "Ten went to Kell.")
    tab.type("Held there now", "30")
    tab.click("Add items passed elsewhere")
    tab.type("Passed to", "Kell College")
    tab.type("How many", "10")
    tab.click("Log the reply")
    expect balance(tab) == ["0", "30", "10", "40"]
    expect rows(tab, ".leads") == ["Kell College | 10 | Not written to yet | Write Log reply"]

    tab.click(css(".leads a", text: "Write"))
    expect tab.value("Letter").contains("you received 10 items from Harlow Museum")
  })
}
