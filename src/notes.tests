import test_tabs { css }
import server/scenarios { becomes_true }
import ./helpers/accounts { id_of, joined, signed_in }
import ./helpers/entries { add_baskets }
import ./main { play }
import ./office { busy_office }
import ./people

with scenarios

const secret = "These are only handled in winter."

test "an officer writes, edits and deletes a collection's notes" with test_tabs {
  play(() => {
    officer = signed_in("officer")
    (id, other) = (add_baskets(officer), add_baskets(officer))
    officer.send(Server.notes.add(other, "This is about something else."))
    tab = officer.open_tab("/collections/{id}")
    tab.click("Cultural notes")
    for text in ["First", "Second"] {
      tab.type("New note", text)
      tab.click("Add the note")
    }

    tab.click("Edit note 2")
    tab.type("Note", secret)
    tab.click("Save")
    expect tab.texts(css(".notes .prose")) == ["First", secret]
    tab.click("Delete note 1")
    tab.click(css("dialog button", text: "Delete"))
    tab.type("New note", "Third")
    tab.click("Add the note")
    expect tab.texts(css(".notes .prose")) == [secret, "Third"]
  })
}

test "a half-written note isn't left on the device" with test_tabs {
  play(() => {
    officer = signed_in("officer")
    tab = officer.open_tab("/collections/{add_baskets(officer)}?tab=notes")
    tab.type("New note", secret)
    tab.reload()
    expect tab.value("New note") == "" and not tab.screen().contains(secret)
  })
}

test "no screen sends a researcher a note, and no letter quotes one" with test_tabs {
  play(() => {
    (officer, ann) = busy_office()
    officer.send(Server.notes.add(1, secret))
    expect not officer.open_tab("/collections/1/letter?to=1").value("Letter").contains(secret)
    tab = ann.open_tab("/collections/1?tab=notes", browser: "ann's")
    expect tab.texts(css("[role=tab]")) == ["Trail", "Correspondence"]
    for link in ["Correspondence", "Write a letter", "Write next", "Institutions", "Collections"] {
      tab.click(link)
    }

    expect tab.received_text().contains("Whitcomb") and not tab.received_text().contains(secret)
  })
}

test "a researcher who calls the server directly can't read or change a note" {
  play(() => {
    (officer, ann) = (signed_in("officer"), joined("ann"))
    id = add_baskets(officer)
    officer.send(Server.notes.add(id, secret))
    seen = Seen.of(officer.send(Server.notes.list(id))[0])
    expect ann.send(Server.notes.list(id)) fails e and e.kind is :forbidden
    expect ann.send(Server.notes.add(id, "Mine")) fails e and e.kind is :forbidden
    expect ann.send(Server.notes.update(id, 1, Edit.of(secret, "Mine"))) fails e
      and e.kind is :forbidden
    expect ann.send(Server.notes.delete(id, seen)) fails e and e.kind is :forbidden
  })
}

test "an officer who is made a researcher loses the notes, even from an open screen"
    with test_tabs {
  play(() => {
    (officer, deputy) = (signed_in("officer"), joined("deputy", :officer))
    officer.send(Server.notes.add(add_baskets(officer), secret))
    tab = deputy.open_tab("/collections/1?tab=notes")
    expect tab.is_visible(secret)
    officer.send(Server.people.set_role(id_of(officer, "deputy"), :researcher))
    expect becomes_true(30s, () => not tab.is_visible(secret))
    expect deputy.send(Server.notes.list(1)) fails e and e.kind is :forbidden
  })
}

test "a note isn't deleted by someone who hasn't seen its latest words" {
  play(() => {
    officer = signed_in("officer")
    officer.send(Server.notes.add(add_baskets(officer), "First"))
    seen = Seen.of(officer.send(Server.notes.list(1))[0])
    _ = officer.send(Server.notes.update(1, 1, Edit.of("First", secret)))
    expect officer.send(Server.notes.delete(1, seen)) fails e and e.code == "changed_elsewhere"
  })
}

test "no note is printed, even one that's half written and follows the officer to a letter"
    with test_tabs {
  play(() => {
    officer = signed_in("officer")
    officer.send(Server.notes.add(add_baskets(officer), secret))
    tab = officer.open_tab("/collections/1?tab=notes")
    tab.type("New note", secret)
    for link in ["Trail", "Write to Harlow Museum about Baskets"][..each(0, 1, 2)] {
      tab.click(link)
    }

    expect tab.screen().contains(secret)
    tab.set_printing(true)
    expect tab.screen().contains("Baskets") and not tab.screen().contains(secret)
  })
}
