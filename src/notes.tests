import test_tabs { css }
import server/scenarios { becomes_true }
import ./helpers/accounts { id_of, joined, signed_in }
import ./helpers/busy_office { busy_office }
import ./helpers/entries { add_baskets }
import ./helpers/small_books { winter_note }
import ./main { play }
import ./people

with scenarios

test "an officer writes, edits and deletes a collection's notes" with test_tabs {
  play(() => {
    officer = signed_in("officer")
    (id, other) = (add_baskets(officer), add_baskets(officer))
    officer.send(Server.notes.add(other, "This is about something else."))
    tab = officer.open_tab("/collections/{id}")
    tab.click("Cultural notes")
    for text in ["First", "Second"] {
      tab.type("New note", text)
      tab.click("Add the note")
    }

    tab.click("Edit note 2")
    tab.type("Note", winter_note)
    tab.click("Save")
    expect tab.texts(css(".notes .prose")) == ["First", winter_note]
    tab.click("Delete note 1")
    tab.click(css("dialog button", text: "Delete"))
    tab.type("New note", "Third")
    tab.click("Add the note")
    expect tab.texts(css(".notes .prose")) == [winter_note, "Third"]
  })
}

test "a half-written note isn't left on the device" with test_tabs {
  play(() => {
    officer = signed_in("officer")
    tab = officer.open_tab("/collections/{add_baskets(officer)}?tab=notes")
    tab.type("New note", winter_note)
    tab.reload()
    expect tab.value("New note") == "" and not tab.screen().contains(winter_note)
  })
}

test "no screen sends a researcher a note, and no letter quotes one" with test_tabs {
  play(() => {
    (officer, ann) = busy_office()
    officer.send(Server.notes.add(1, winter_note))
    expect not officer.open_tab("/collections/1/letter?to=1").value("Letter").contains(winter_note)
    tab = ann.open_tab("/collections/1?tab=notes", browser: "ann's")
    expect tab.texts(css("[role=tab]")) == ["Trail", "Correspondence"]
    for link in ["Correspondence", "Write a letter", "Write next", "Institutions", "Collections"] {
      tab.click(link)
    }

    expect tab.received_text().contains("Whitcomb")
      and not tab.received_text().contains(winter_note)
  })
}

test "a researcher who calls the server directly can't read or change a note" {
  play(() => {
    (officer, ann) = (signed_in("officer"), joined("ann"))
    id = add_baskets(officer)
    officer.send(Server.notes.add(id, winter_note))
    seen = Seen.of(officer.send(Server.notes.list(id))[0])
    expect ann.send(Server.notes.list(id)) fails e and e.kind is :forbidden
    expect ann.send(Server.notes.add(id, "Mine")) fails e and e.kind is :forbidden
    expect ann.send(Server.notes.update(id, 1, Edit.of(winter_note, "Mine"))) fails e
      and e.kind is :forbidden
    expect ann.send(Server.notes.delete(id, seen)) fails e and e.kind is :forbidden
  })
}

test "an officer who is made a researcher loses the notes, even from an open screen"
    with test_tabs {
  play(() => {
    (officer, deputy) = (signed_in("officer"), joined("deputy", :officer))
    officer.send(Server.notes.add(add_baskets(officer), winter_note))
    tab = deputy.open_tab("/collections/1?tab=notes")
    expect tab.is_visible(winter_note)
    officer.send(Server.people.set_role(id_of(officer, "deputy"), :researcher))
    expect becomes_true(30s, () => not tab.is_visible(winter_note))
    expect deputy.send(Server.notes.list(1)) fails e and e.kind is :forbidden
  })
}

test "a note isn't deleted by someone who hasn't seen its latest words" {
  play(() => {
    officer = signed_in("officer")
    officer.send(Server.notes.add(add_baskets(officer), "First"))
    seen = Seen.of(officer.send(Server.notes.list(1))[0])
    _ = officer.send(Server.notes.update(1, 1, Edit.of("First", winter_note)))
    expect officer.send(Server.notes.delete(1, seen)) fails e and e.code == "changed_elsewhere"
  })
}

test "no note is printed, even one that's half written and follows the officer to a letter"
    with test_tabs {
  play(() => {
    officer = signed_in("officer")
    officer.send(Server.notes.add(add_baskets(officer), winter_note))
    tab = officer.open_tab("/collections/1?tab=notes")
    tab.type("New note", winter_note)
    for link in ["Trail", "Write to Harlow Museum about Baskets"][..each(0, 1, 2)] {
      tab.click(link)
    }

    expect tab.screen().contains(winter_note)
    tab.set_printing(true)
    expect tab.screen().contains("Baskets") and not tab.screen().contains(winter_note)
  })
}
