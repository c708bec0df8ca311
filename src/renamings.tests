// The record of each institution's renamings, and where it's shown.
import calls { Edit }
import tasks
import test_tabs { css }
import server/scenarios { TestClient, kill, move_clock, start, wait }
import ../share/book { Origin }
import ../share/directory { Institution }
import ./helpers/accounts { signed_in }
import ./helpers/entries {
  add_baskets, baskets, correcting, harlow, kell, log_letter, log_reply, making, rename, reply_from,
}
import ./helpers/screens { balance, rows }
import ./helpers/small_books { new_office }
import ./institutions
import ./letters
import ./main { play }

with scenarios

// The renamings that a collection's Correspondence lists.
fn listed_in(reader: TestClient, id: Int) -> List<Text> {
  reader.open_tab("/collections/{id}?tab=correspondence").texts(css(".renamings li"))
}

test "everyone sees who renamed an institution and when, even after a restart" with test_tabs {
  is_restarted = each(false, true)
  play(() => {
    (officer, ann, ben) = new_office()
    rename(ann, 1, harlow, "Orrin Gallery")
    if is_restarted {
      kill()
      start([])
    }

    expect balance(ben.open_tab("/collections/1")) == ["0", "30", "10", "40"]
    expect rows(ben.open_tab("/institutions"), "table") == [
      "Kell College |  | 0 | 0 | 10 | Edit",
      "Orrin Gallery Formerly “Harlow Museum” |  | 0 | 30 | 0 | Edit",
    ]
    for reader in [officer, ben] {
      expect listed_in(reader, 1)
        == ["“Harlow Museum” was renamed “Orrin Gallery” by ann on Jan 8, 2027."]
    }
  })
}

test "changing a name back is another renaming, and a letter has just the present name"
    with test_tabs {
  play(() => {
    (officer, ann, ben) = new_office()
    rename(ann, 1, harlow, "Orrin Gallery")
    wait(24h)
    rename(officer, 1, "Orrin Gallery", harlow)
    expect listed_in(ben, 1) == [
      "“Harlow Museum” was renamed “Orrin Gallery” by ann on Jan 8, 2027.",
      "“Orrin Gallery” was renamed “Harlow Museum” by Preservation Officer on Jan 9, 2027.",
    ]

    tab = ben.open_tab("/")
    for address in [
      "/collections/1", "/next", "/collections/1/letter?to=1", "/collections/1/letter?to=2",
    ] {
      tab.visit(address)
      expect not tab.screen().contains("Orrin")
    }

    expect tab.value("Letter").contains("10 items from Harlow Museum")
  })
}

test "a change of capitals is a renaming, but not a new address or a refused name" with test_tabs {
  play(() => {
    (officer, ann, _) = new_office()
    other = add_baskets(officer)
    (was, moved) = (
      Institution { name: kell },
      Institution { name: kell, place: "Kell", address: "4 Mill Road" },
    )
    _ = ann.send(Server.institutions.update(2, Edit.of(was, Institution {
      ..moved,
      name: " {kell} ",
    })))

    taken = Edit.of(moved, Institution { ..moved, name: "harlow museum" })
    expect ann.send(Server.institutions.update(2, taken)) fails e and e.field == "name"
    expect ann.open_tab("/collections/1?tab=correspondence").count(css(".renamings")) == 0

    _ = ann.send(Server.institutions.update(2, Edit.of(moved, Institution {
      ..moved,
      name: "KELL College",
    })))

    expect listed_in(ann, 1) == ["“Kell College” was renamed “KELL College” by ann on Jan 8, 2027."]
    expect listed_in(ann, other).is_empty()
  })
}

// The names before and after each renaming that a collection lists.
fn names_in(reader: TestClient, id: Int) -> List<Text> {
  reader.send(Server.collections.open(id)).renamings.map(it => "{it.from} > {it.to}")
}

test "a collection lists an institution's renamings wherever it mentions it, and only then" {
  place = each(
    "old record",
    "letter",
    "struck letter",
    "writer",
    "receiver",
    "struck reply",
    "earlier writer",
    "earlier receiver",
    "nowhere",
  )
  play(() => {
    officer = signed_in("officer")
    _ = officer.send(Server.institutions.add(Institution { name: "Pell" }))
    rename(officer, 1, "Pell", "Pell Library")
    first_institution = if place == "old record" { "Pell Library" } else { harlow }
    id = officer.send(Server.collections.add(Origin { ..baskets, first_institution }))
    reply = if place.ends_with("receiver") {
      reply_from(harlow, passed: [(kell, 1), ("Pell Library", 1)])
    } else {
      reply_from("Pell Library")
    }

    match place {
      "old record" | "nowhere" => {}
      "letter" | "struck letter" => log_letter(officer, id, "Pell Library", "2027-02-01")
      else => log_reply(officer, id, reply)
    }

    if place == "struck letter" { officer.send(Server.letters.set_struck(id, 1, true)) }
    if place == "struck reply" { officer.send(making(:struck, 1)) }
    if place.starts_with("earlier") { _ = officer.send(correcting(1, reply, reply_from(harlow))) }
    expect names_in(officer, id) == if place == "nowhere" { [] } else { ["Pell > Pell Library"] }
  })
}

test "renamings of several institutions are in the order made, even if the clock goes back" {
  play(() => {
    (_, ann, _) = new_office()
    rename(ann, 2, kell, "Kell University")
    move_clock(-1h)
    rename(ann, 1, harlow, kell)
    rename(ann, 2, "Kell University", harlow)
    expect names_in(ann, 1) == [
      "Kell College > Kell University",
      "Harlow Museum > Kell College",
      "Kell University > Harlow Museum",
    ]
  })
}

test "of two people who rename an institution at once, one does, and it's recorded under them" {
  play(() => {
    (_, ann, ben) = new_office()
    (clients, names) = ([ann, ben], ["Kell University", "Kell Institute"])
    simulate(only: [], () => {
      answers = tasks.map_index(2, i => {
        change = Edit.of(Institution { name: kell }, Institution { name: names[i] })
        clients[i].post_call(Server.institutions.update(2, change))
      })

      winner = answers.find_where(it => it.status() == 200) else never
      expect answers[1 - winner].contains("changed_elsewhere")
      book = clients[0].send(Server.collections.open(1))
      expect book.names.of(2) == names[winner]
      expect book.renamings.map(it => "{it.from} > {it.to} by {it.made.name}")
        == ["Kell College > {names[winner]} by {["ann", "ben"][winner]}"]
    })
  })
}

test "a renaming is recorded once, even if the server crashes or its disk fails" {
  play(() => {
    (_, ann, _) = new_office()
    same_call = ann.with_header("idempotency-key", "first-renaming")
    change = Edit.of(Institution { name: kell }, Institution { name: "Kell University" })
    _ = simulate(() => same_call.post_call(Server.institutions.update(2, change)))
    _ = same_call.send(Server.institutions.update(2, change))
    kill()
    start([])
    expect names_in(ann, 1) == ["Kell College > Kell University"]
  })
}

test "an institution shows each former name once, and its dialog has every renaming"
    with test_tabs {
  play(() => {
    (_, ann, ben) = new_office()
    rename(ann, 1, harlow, "Orrin Gallery")
    rename(ben, 1, "Orrin Gallery", harlow)
    rename(ann, 1, harlow, "Pell, Inc.")
    rename(ben, 1, "Pell, Inc.", "Orrin Gallery")
    tab = ann.open_tab("/institutions")
    expect tab.texts(css(".former")) == ["Formerly “Harlow Museum” and “Pell, Inc.”"]
    tab.click("Edit Kell College")
    expect tab.count(css(".renamings")) == 0
    tab.click("Cancel")

    renamings: List<Text> = [
      "“Harlow Museum” was renamed “Orrin Gallery” by ann on Jan 8, 2027.",
      "“Orrin Gallery” was renamed “Harlow Museum” by ben on Jan 8, 2027.",
      "“Harlow Museum” was renamed “Pell, Inc.” by ann on Jan 8, 2027.",
      "“Pell, Inc.” was renamed “Orrin Gallery” by ben on Jan 8, 2027.",
    ]

    tab.type("Search", "pell")
    wait(1s)
    expect rows(tab, "table").size == 1
    tab.click("Edit Orrin Gallery")
    expect tab.texts(css("dialog .renamings li")) == renamings
    tab.visit("/collections/1/letter?to=1")
    tab.click("Edit the address")
    expect tab.texts(css("dialog .renamings li")) == renamings
  })
}

test "a former name that's typed again is a new institution, with no renamings" {
  play(() => {
    (officer, ann, _) = new_office()
    rename(ann, 1, harlow, "Orrin Gallery")
    expect names_in(ann, add_baskets(officer)).is_empty()
    expect ann.send(Server.institutions.list()).map(it => (it.details.name, it.renamings.size))
      == [("Orrin Gallery", 1), (kell, 0), (harlow, 0)]
  })
}

test "a renaming from a dialog that's out of date leaves no gap in the record" with test_tabs {
  play(() => {
    (_, ann, ben) = new_office()
    (anns, bens) = (ann.open_tab("/institutions"), ben.open_tab("/institutions"))
    anns.click("Edit Kell College")
    bens.click("Edit Kell College")
    anns.type("Name", "Kell University")
    bens.type("Name", "Kell Institute")
    anns.click("Save")
    bens.click("Save")
    expect names_in(ann, 1) == ["Kell College > Kell University"]
    bens.click("Keep mine")
    bens.click("Save")
    expect listed_in(ann, 1) == [
      "“Kell College” was renamed “Kell University” by ann on Jan 8, 2027.",
      "“Kell University” was renamed “Kell Institute” by ben on Jan 8, 2027.",
    ]
    expect ann.send(Server.institutions.names()).of(2) == "Kell Institute"
  })
}
