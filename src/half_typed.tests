// What becomes of a reply's typed text when its screen is left, or reloaded.
import random
import test_tabs { BrowserTab, css }
import server/scenarios { wait }
import ./helpers/entries { kell }
import ./helpers/screens { TransferField, add_transfer, transfer_field }
import ./helpers/small_books { new_office }
import ./main { play }

with scenarios

// A press on what has just taken another button's place would be dropped, so this waits.
fn remove_transfer(tab: BrowserTab, row: Int) {
  tab.click("Remove transfer {row}")
  wait(1s)
}

fn in_form(tab: BrowserTab) -> List<Text> {
  var texts: List<Text> = [tab.value("From")]
  for row in 1..=tab.count(css(".transfer")) {
    for field in TransferField.all { texts.push(tab.value(transfer_field(row, field))) }
  }

  texts.filter(it => not it.is_empty())
}

type Interruption = reload | back

// Leaves and comes back, and returns what was in the form but is now neither put back nor quoted.
// The notice quotes a text once, however many fields had it.
fn lost_by(how: Interruption, tab: BrowserTab) -> List<Text> {
  before = in_form(tab)
  if how is :reload {
    tab.reload()
  } else {
    tab.click("Institutions")
    tab.back()
  }

  (after, screen) = (in_form(tab), tab.screen())
  quoted = screen.cut_text("You had typed").1 else ""
  before.filter(text => {
    not quoted.contains(text) and after.count(it => it == text) < before.count(it => it == text)
  })
}

test "a half-typed reply keeps whom its items were passed to" with test_tabs {
  (how, has_removed) = (each(Interruption.all), each(false, true))
  play(() => {
    tab = new_office().2.open_tab("/collections/1/reply?from=2")
    tab.type("Date on the reply", "2026-06-01")
    tab.type("What it says", "Two lots went out.")
    tab.type("Held there now", "1")
    add_transfer(tab, ["Orrin Gallery", "4", "1950"])
    add_transfer(tab, ["Pell Library", "5", "1955"])
    if has_removed {
      add_transfer(tab, [])
      remove_transfer(tab, 3)
    }

    expect in_form(tab).size == 7
    expect lost_by(how, tab) == []
  })
}

test "a writer that's typed over the link's comes back with the reply's words" with test_tabs {
  how = each(Interruption.all)
  play(() => {
    tab = new_office().2.open_tab("/collections/1/reply?from=2")
    tab.type("From", "Orrin")
    tab.type("What it says", "Two lots went out.")
    expect lost_by(how, tab) == []
    expect tab.value("From") == "Orrin" and tab.value("What it says") == "Two lots went out."
  })
}

test "figures that were switched off don't come back on" with test_tabs {
  (how, address) =
    (each(Interruption.all), each("/collections/1/reply?from=2", "/collections/1/replies/1"))
  play(() => {
    tab = new_office().2.open_tab(address)
    tab.type("What it says", "They're still looking.")
    tab.type("Held there now", "1")
    tab.click("It gives figures")
    expect lost_by(how, tab) == []
    expect not tab.is_checked("It gives figures")
    expect tab.value("What it says") == "They're still looking."
  })
}

// What's typed is either new at this step, or the same as the saved reply's transfer.
fn change_anything(tab: BrowserTab, edit rng: random.Rng, step: Int) {
  rows = tab.count(css(".transfer"))
  parts: List<Text> = if rng.below(4) == 0 {
    [kell, "10", ""]
  } else {
    ["Gallery {20 + step}", "9{20 + step}", "17{20 + step}"]
  }

  (row, column) = (1 + rng.below(max(rows, 1)), rng.below(3))
  match rng.below(if rows == 0 { 3 } else { 7 }) {
    0 | 1 => add_transfer(tab, parts[..rng.below(4)])
    2 => {
      for _ in 0..2 {
        tab.click("It gives figures")
        wait(1s)
      }
    }
    3 | 4 => remove_transfer(tab, row)
    5 => tab.type(transfer_field(row, TransferField.all[column]), parts[column])
    else => {
      tab.type(transfer_field(row, :to), "kel")
      tab.click(css("[role=option]", text: kell))
    }
  }
}

test "all that's in a reply's transfers is put back or quoted, however it got there"
    with test_tabs {
  set_time_limit(4m)
  (address, seed) = (each("/collections/1/reply?from=1", "/collections/1/replies/1"), each(0..12))
  play(() => {
    tab = new_office().2.open_tab(address)
    var rng = random.new(seed)
    for step in 0..4 + seed { change_anything(tab, edit rng, step) }
    expect lost_by(Interruption.all[seed % 2], tab) == []
  })
}
