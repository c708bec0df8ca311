import test_tabs { css }
import server/scenarios { anonymous }
import ./helpers/accounts { joined, signed_in }
import ./helpers/busy_office { busy_office }
import ./helpers/entries { add_baskets, baskets, log_letter, log_reply, reply_from }
import ./helpers/screens { balance }
import ./main { play }
import ./notes

with scenarios

test "an officer enters a collection, and all of it starts out unexplained" with test_tabs {
  play(() => {
    tab = signed_in("officer").open_tab("/")
    expect tab.has_text(css("main"), "The book is empty.")
    tab.click("Enter a collection")
    tab.type("Title", "Lake baskets")
    tab.type("First received by", "Harlow Museum")
    expect tab.is_visible("This will be added as a new institution.")
    tab.type("Number of items", "0")
    tab.type("Year, if known", "1904")
    tab.click("Enter it in the book")
    expect tab.is_visible("Enter a count of at least 1.")
    tab.type("Number of items", "1200")
    tab.click("Enter it in the book")
    expect tab.is_visible("1,200 items, first received by Harlow Museum in 1904")
    expect balance(tab) == ["0", "0", "1,200", "1,200"]

    tab.click("Edit")
    tab.type("Number of items", "120")
    tab.click("Save")
    expect balance(tab) == ["0", "0", "120", "120"]
  })
}

test "a name that's in the book means that institution, however it's typed" {
  play(() => {
    officer = signed_in("officer")
    _ = add_baskets(officer)
    again = Origin { ..baskets, first_institution: " harlow MUSEUM" }
    id = officer.send(Server.collections.add(again))
    expect officer.send(Server.collections.open(id)).origin.first_institution == "Harlow Museum"
    expect officer.send(Server.institutions.list()).size == 1
  })
}

test "a researcher reads a collection but can't enter or correct one" with test_tabs {
  play(() => {
    (ann, id) = (joined("ann"), add_baskets(signed_in("officer")))
    tab = ann.open_tab("/")
    expect not tab.is_visible("Enter a collection")
    tab.click("Baskets")
    expect balance(tab) == ["0", "0", "40", "40"] and not tab.is_visible("Edit")
    tab.visit("/collections/new")
    expect tab.is_visible("Only the preservation officer can do this.")

    expect ann.send(Server.collections.add(baskets)) fails e and e.kind is :forbidden
    change = Edit.of(baskets, Origin { ..baskets, count: 4 })
    expect ann.send(Server.collections.correct(id, change)) fails e and e.kind is :forbidden
    expect anonymous().send(Server.collections.open(id)) fails e and e.kind is :signed_out
  })
}

test "the first screen adds up every collection, and lists finished ones last" with test_tabs {
  play(() => {
    tab = busy_office().1.open_tab("/")
    expect balance(tab) == ["51", "114", "130", "295"]
    expect tab.attribute(css(".balance .bar .held"), "style")?.contains("114") == true
    expect tab.texts(css(".collections h2"))
      == ["The Whitcomb expedition", "Agency doctor’s collection", "Mission school beadwork"]
    expect tab.texts(css(".collections .legend > span")).chunks(3).map(it => it.join(", ")) == [
      "37 returned, 110 held, 67 unexplained",
      "0 returned, 0 held, 63 unexplained",
      "14 returned, 4 held, 0 unexplained",
    ]
    expect tab.texts(css(".collections .badge")) == [
      "3 letters to write",
      "Waiting for 1 reply",
      "1 letter to write",
      "Every item accounted for",
    ]
  })
}

test "the drawing has each institution and transfer, and marks where the numbers stop"
    with test_tabs {
  play(() => {
    tab = busy_office().1.open_tab("/collections/1")
    expect tab.texts(css(".stop text")).join(" / ")
      == [
        "Harlow Museum of Natural / History / Received 214 / 20 returned, 62 held / 12 unexplained",
        "Kell College / Received 70 / 17 returned, 8 held / All accounted for",
        "Bremer Völkerkundemuseum / Received 30 / No figures from them yet / 30 unexplained",
        "Orrin County Historical / Society / Received 25 / 0 returned, 16 held / 9 unexplained",
        "Ashby & Tate, dealers / Received 40 / 0 returned, 0 held / 16 unexplained",
        "Lakeside Art Institute / Received 24 / 0 returned, 24 held / All accounted for",
      ].join(" / ")
    expect tab.texts(css(".is-short .verdict"))
      == ["12 unexplained", "30 unexplained", "9 unexplained", "16 unexplained"]

    // Harlow holds 62 of 214, on a bar that's 186 wide.
    expect tab.attribute(css(".stop:first-of-type .part.held"), "width")?.starts_with("53.88")
      == true
    expect tab.texts(css(".trail .count")) == ["70 ›", "30 ›", "20 ›", "40 ›", "5 ›", "24 ›"]
  })
}

test "an officer removes a collection that was entered by mistake" with test_tabs {
  play(() => {
    officer = signed_in("officer")
    tab = officer.open_tab("/collections/{add_baskets(officer)}/edit")
    tab.click("Remove this collection")
    tab.click("Remove")
    expect tab.has_text(css("main"), "The book is empty.")
    expect add_baskets(officer) == 2  // An old link can't lead to another collection.
  })
}

test "a collection isn't removed by a researcher, or once it has a letter, a reply or a note" {
  play(() => {
    (officer, ann) = (signed_in("officer"), joined("ann"))
    id = add_baskets(officer)
    removing = Server.collections.remove(id, Seen.of(baskets))
    expect ann.send(removing) fails e and e.kind is :forbidden
    match each("letter", "reply", "note") {
      "letter" => log_letter(ann, id, "Kell", "2027-02-01")
      "reply" => log_reply(ann, id, reply_from("Kell"))
      else => officer.send(Server.notes.add(id, "For the elders."))
    }

    expect officer.send(removing) fails e and e.message.starts_with("This collection has")
  })
}
