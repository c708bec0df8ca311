// A reply, an outcome or a handover happened before it's entered, and its date decides what counts.
// So its form mustn't supply one. A letter or a request is different, since it's written there.
import test_tabs { BrowserTab }
import server/scenarios { TestClient }
import ./collections
import ./helpers/small_books { after_handover }
import ./main { play }

with scenarios

table Form | address: Str                         | date: Str           | button: Str {
  reply    | "/collections/1/reply?from=2"        | "Date on the reply" | "Log the reply"
  outcome  | "/collections/1/requests/1/outcome"  | "Date"              | "Record it"
  handover | "/collections/1/requests/1/handover" | "Date"              | "Record it"
}

fn fill_all_but_date(tab: BrowserTab, form: Form) {
  match form {
    :reply => {
      tab.type("What it says", "All ten are here.")
      tab.type("Held there now", "10")
    }
    :outcome => tab.type("Outcome", "agreed")
    :handover => tab.type("Items handed over", "2")
  }
}

fn saved_dates(reader: TestClient) -> List<Text> {
  book = reader.send(Server.collections.open(1))
  events = book.requests.flat_map(it => it.events.map(logged => "{logged.event.dated}"))
  (events + book.replies.map(it => "{it.entry.dated}")).sorted()
}

type Detour = straight | reload | back | after_another

test "whatever has happened is saved only with a date that was typed for it" with test_tabs {
  set_time_limit(3m)
  (form, detour) = (each(Form.all), each(Detour.all))
  play(() => {
    officer = after_handover().0
    tab = officer.open_tab(form.address)
    fill_all_but_date(tab, form)
    match detour {
      :straight => {}
      :reload => tab.reload()
      :back => {
        tab.click("Institutions")
        tab.back()
      }
      :after_another => {
        tab.type(form.date, "2026-10-01")
        tab.click(form.button)
        tab.back()
      }
    }

    before = saved_dates(officer)
    fill_all_but_date(tab, form)
    tab.click(form.button)
    expect saved_dates(officer) == before
    tab.type(form.date, "2026-11-05")
    tab.click(form.button)
    expect saved_dates(officer) == before + ["2026-11-05"]
  })
}
