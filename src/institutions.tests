import test_tabs { BrowserTab, css }
import server/scenarios { wait }
import ../share/book { Origin }
import ../share/directory { NameIndex }
import ./collections
import ./helpers/accounts { joined, signed_in }
import ./helpers/busy_office { busy_office, orrin }
import ./helpers/entries { add_baskets, baskets, kell, log_letter, log_reply, rename, reply_from }
import ./helpers/screens { add_transfer, begin_reply, rows }
import ./helpers/small_books { new_office }
import ./leads
import ./main { play }

with scenarios

test "two institutions can't share a name, however it's typed" {
  play(() => {
    ann = joined("ann")
    _ = ann.send(Server.institutions.add(Institution { name: "Musée Lorrain" }))
    other = ann.send(Server.institutions.add(Institution { name: "Harlow Museum" }))
    same = Institution { name: " MUSÉE lorrain " }
    refusal = "The book already has an institution with that name."
    expect ann.send(Server.institutions.add(same)) fails e and e.message == refusal
    renaming = Edit.of(Institution { name: "Harlow Museum" }, same)
    expect ann.send(Server.institutions.update(other, renaming)) fails e and e.message == refusal
  })
}

test "a researcher adds an institution, and corrects it" with test_tabs {
  play(() => {
    tab = joined("ann").open_tab("/institutions")
    tab.click("Add an institution")
    tab.type("Name", "Harlow museum")
    tab.click("Save")
    tab.click("Edit Harlow museum")
    tab.type("Name", "Harlow Museum")
    tab.type("Place", "Chicago")
    tab.click("Save")
    expect tab.texts(css("tbody td"))
      == ["Harlow Museum Formerly “Harlow museum”", "Chicago", "0", "0", "0", "Edit"]
  })
}

test "each institution's items are added up over all the collections" with test_tabs {
  play(() => {
    expect rows(busy_office().1.open_tab("/institutions"), "table") == [
      "Ashby & Tate, dealers |  | 0 | 0 | 16 | Edit",
      "Bremer Völkerkundemuseum |  | 0 | 0 | 30 | Edit",
      "Harlow Museum of Natural History |  | 20 | 62 | 12 | Edit",
      "Kell College |  | 31 | 12 | 0 | Edit",
      "Lakeside Art Institute |  | 0 | 24 | 0 | Edit",
      "Orrin County Historical Society |  | 0 | 16 | 72 | Edit",
    ]
  })
}

test "an institution that's renamed keeps its place in every trail" with test_tabs {
  play(() => {
    (_, ann) = busy_office()
    rename(ann, 2, kell, "Kell University")
    expect rows(ann.open_tab("/collections/2")) == ["Kell University | 18 | 0 | 14 | 4 | 0"]
  })
}

test "a name with a stray space doesn't split an institution's trail in two" {
  play(() => {
    (ann, id) = (joined("ann"), add_baskets(signed_in("officer")))
    log_reply(ann, id, reply_from("Harlow Museum", held: 30, passed: [("Kell  College", 10)]))
    log_reply(ann, id, reply_from("Kell College", held: 10))
    expect ann.send(Server.leads.in_all()).is_empty()
  })
}

test "wherever it's typed, a name that reads like one in the book means that institution" {
  typed = each("Kell  College", "kell\u{a0}college", "Kell Col\u{ad}lege\u{200b}")
  play(() => {
    officer = signed_in("officer")
    id = add_baskets(officer)
    log_reply(officer, id, reply_from("Harlow Museum", passed: [(kell, 1)]))
    log_reply(officer, id, reply_from("Harlow Museum", passed: [(typed, 2)]))
    log_reply(officer, id, reply_from(typed, held: 3))
    log_letter(officer, id, typed, "2027-02-01")
    _ = officer.send(Server.collections.add(Origin { ..baskets, first_institution: typed }))

    twin = Institution { name: typed }
    renaming = Edit.of(Institution { name: "Harlow Museum" }, twin)
    expect officer.send(Server.institutions.add(twin)) fails e and e.field == "name"
    expect officer.send(Server.institutions.update(1, renaming)) fails e and e.field == "name"
    listed = officer.send(Server.institutions.names())
    expect listed.by_id.values() == ["Harlow Museum", kell] and NameIndex(listed).find(typed) == 2
  })
}

test "in an older book with names that read the same, each still means its own institution" {
  spellings: List<Text> = ["Kell College", "Kell  College"]
  var known = Institutions(), by_id = Map<Int, InstitutionName>()
  for i, name in spellings {
    known.insert(i + 1, SavedInstitution { details: Institution { name } })
    by_id[i + 1] = name
  }

  (typed, id) = each(("KELL College", 1), ("KELL  College", 2), ("Kell\u{a0}College", 1))
  expect find_or_add(edit known, typed) == id and NameIndex(Names { by_id }).find(typed) == id
  expect checked(known, 2, Institution { name: spellings[1], place: "Kell" }).place == "Kell"
}

test "a name's field suggests the first eight that match, and one that's picked isn't new"
    with test_tabs {
  play(() => {
    (_, _, ben) = new_office()
    for number in reverse 1..=9 {
      _ = ben.send(Server.institutions.add(Institution { name: "Town{number} Museum" }))
    }

    tab = ben.open_tab("/collections/1/reply")
    tab.type("From", "town")
    expect tab.texts(css("[role=option]")) == List.filled_by(8, i => "Town{i + 1} Museum")
    tab.click(css("[role=option]", text: "Town3 Museum"))
    expect tab.value("From") == "Town3 Museum"
    expect not tab.is_visible("This will be added as a new institution.")
  })
}

test "a transfer follows its receiver, if that's renamed while the reply is being typed"
    with test_tabs {
  play(() => {
    (officer, ann) = busy_office()
    tab = ann.open_tab("/collections/3")
    begin_reply(tab, orrin, "60")
    tab.click("Add items passed elsewhere")
    tab.type("Passed to", kell)
    tab.type("How many", "3")
    rename(officer, 2, kell, "Kell University")
    wait(15s)
    tab.click("Log the reply")
    expect rows(tab)[1] == "Kell University | 3 | 0 | 0 | 0 | 3"
  })
}

test "a renaming leaves a reply's figures switched off, and is followed once they're on"
    with test_tabs {
  play(() => {
    (officer, ann) = busy_office()
    tab = ann.open_tab("/collections/3")
    begin_reply(tab, orrin, "60")
    tab.click("Add items passed elsewhere")
    tab.click("Add items passed elsewhere")
    tab.click("Remove transfer 1")
    tab.type("Passed to", kell)
    tab.type("How many", "3")
    tab.click("It gives figures")
    rename(officer, 2, kell, "Kell University")
    wait(15s)
    expect not tab.is_checked("It gives figures") and not tab.is_visible("Held there now")
    tab.click("It gives figures")
    tab.click("Log the reply")
    expect rows(tab)[1] == "Kell University | 3 | 0 | 0 | 0 | 3"
  })
}

// Fills in a form that names Kell College, and returns the label of the button that saves it.
fn begin_form(tab: BrowserTab, form: Str) -> Text {
  match form {
    "reply" | "reply by link" => {
      tab.visit(
        if form == "reply" { "/collections/1/reply" } else { "/collections/1/reply?from=2" }
      )
      if form == "reply" { tab.type("From", "kell college") }
      tab.type("Date on the reply", "2027-03-01")
      tab.type("What it says", "No change.")
      tab.type("Held there now", "8")
      "Log the reply"
    }
    "correction" => {
      tab.visit("/collections/1/replies/3")
      tab.type("How many", "25")
      add_transfer(tab, [kell, "1"])
      "Save"
    }
    "letter" => {
      tab.visit("/collections/1/letter")
      tab.type("To", kell)
      "Log it as sent"
    }
    else => {
      tab.visit("/collections/new")
      tab.type("Title", "Baskets")
      tab.type("First received by", kell)
      tab.type("Number of items", "4")
      "Enter it in the book"
    }
  }
}

test "no open form adds an institution because another was renamed" with test_tabs {
  form = each("reply", "reply by link", "correction", "letter", "collection")
  play(() => {
    (officer, ann) = busy_office()
    tab = officer.open_tab("/")
    button = begin_form(tab, form)
    rename(ann, 2, kell, "Kell University")
    wait(15s)
    tab.click(button)
    expect not tab.is_visible(button) and ann.send(Server.institutions.list()).size == 6
  })
}
