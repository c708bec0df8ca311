// A collection's year, and a transfer's.
import calls { Edit }
import test_tabs { css }
import server/scenarios { move_clock }
import ../share/book { Origin }
import ../share/directory { NameIndex }
import ../share/reply_form { ReplyForm }
import ./collections
import ./helpers/accounts { signed_in }
import ./helpers/calendar { day, set_date }
import ./helpers/entries { baskets, correcting, kell, reply_from }
import ./helpers/screens { add_transfer, begin_reply, transfer_field }
import ./helpers/small_books { new_office }
import ./institutions
import ./leads
import ./main { play }
import ./replies

with scenarios

const pell = "Pell Library"

fn passing_in(year: Int?, take reply: ReplyForm) -> ReplyForm {
  if edit reply.figures is some(it) { it.transfers[it.transfers.size - 1].year = year }
  reply
}

test "a collection isn't entered or corrected with a year that hasn't come" {
  year = each(some(2027), none)
  play(() => {
    (officer, _, _) = new_office()
    beads = Origin { title: "Beads", count: 5, first_institution: pell, year: 2028 }
    expect officer.send(Server.collections.add(beads)) fails e
      and e.message == "The year 2028 hasn't come yet."
    expect NameIndex(officer.send(Server.institutions.names())).find(pell) is none
    expect officer.send(Server.collections.add(Origin { ..beads, year })) == 2

    mistyped = Edit.of(baskets, Origin { ..baskets, year: 2904 })
    expect officer.send(Server.collections.correct(1, mistyped)) fails e
      and e.message == "The year 2904 hasn't come yet."
    expect officer.send(Server.collections.open(1)).origin == baskets
  })
}

test "a transfer's year can't be later than its reply's, even if that's set aside" {
  play(() => {
    (_, ann, _) = new_office()
    undated = reply_from(kell, passed: [(pell, 4)], dated: "2026-12-01")
    too_late = Server.replies.log(1, passing_in(2027, undated), is_set_aside: each(false, true))
    expect ann.send(too_late) fails e and e.message == "2027 is later than the reply's year, 2026."
    expect NameIndex(ann.send(Server.institutions.names())).find(pell) is none

    reply = passing_in(2026, undated)
    expect ann.send(Server.replies.log(1, reply)) == 2
    expect ann.send(Server.leads.in_all()).map(it => (it.name, it.unexplained))
      == [(kell, 6), (pell, 4)]

    expect ann.send(correcting(2, reply, ReplyForm { ..reply, dated: day("2025-12-01") })) fails e
      and e.message == "2026 is later than the reply's year, 2025."
    expect ann.send(Server.collections.open(1)).replies[1].history.is_empty()
  })
}

test "a collection may have a year as soon as that has begun anywhere" {
  play(() => {
    set_date("2026-12-31")  // It's about 09:00 UTC, and the new year begins at 10:00.
    (officer, adding) =
      (signed_in("officer"), Server.collections.add(Origin { ..baskets, year: 2027 }))
    expect officer.send(adding) fails e and e.field == "year"
    move_clock(1h)
    expect officer.send(adding) == 1
  })
}

test "a collection's form says that its year is wrong, and keeps what was typed" with test_tabs {
  play(() => {
    tab = new_office().0.open_tab("/collections/1/edit")
    tab.type("Title", "Lake baskets")
    tab.type("Year, if known", "2904")
    tab.click("Save")
    expect tab.texts(css(".pair .field-error")) == ["The year 2904 hasn't come yet."]
    expect tab.value("Title") == "Lake baskets" and tab.value("Year, if known") == "2904"
    tab.type("Year, if known", "1904")
    tab.click("Save")
    expect tab.is_visible("40 items, first received by Harlow Museum in 1904")
  })
}

test "a reply's form says which transfer's year is wrong, and keeps what was typed" with test_tabs {
  is_date_mended = each(false, true)
  play(() => {
    tab = new_office().1.open_tab("/collections/1")
    begin_reply(tab, kell, "0")
    tab.type("Date on the reply", "2026-12-01")
    add_transfer(tab, [pell, "2", "1931"])
    add_transfer(tab, [pell, "2", "2027"])
    tab.click("Log the reply")
    second_year = transfer_field(2, :year)
    expect tab.texts(css("[aria-label='Transfer 2'] .field-error"))
      == ["2027 is later than the reply's year, 2026."]
    expect tab.value(second_year) == "2027" and tab.is_focused(second_year)

    if is_date_mended {
      tab.type("Date on the reply", "2027-01-04")
    } else {
      tab.type(second_year, "")
    }

    tab.click("Log the reply")
    tab.click("Correspondence")
    expect tab.texts(css(".correspondence > li:first-child .passed")) == [
      "Passed 2 to Pell Library in 1931",
      if is_date_mended { "Passed 2 to Pell Library in 2027" } else { "Passed 2 to Pell Library" },
    ]
  })
}
