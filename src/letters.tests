import calls { Edit }
import test_tabs { css }
import server/scenarios { wait }
import ../share/book { Origin }
import ../share/directory { Institution }
import ./account
import ./collections
import ./helpers/accounts { joined, signed_in }
import ./helpers/busy_office { bremer, busy_office, natural_history, orrin }
import ./helpers/entries {
  add_baskets, baskets, kell, kell_id, log_letter, log_reply, making, rename, reply_from,
}
import ./helpers/small_books { log_loan, new_office }
import ./main { play }

with scenarios

test "a letter is drafted from the trail, and logged as it was edited" with test_tabs {
  play(() => {
    tab = busy_office().1.open_tab("/collections/1/letter?to=4")
    expect tab.is_visible("Write to Orrin County Historical Society")
    drafted = tab.value("Letter")
    expect drafted.contains(
      "you received 20 items from Harlow Museum of Natural History and 5 items from Kell College."
    )
    expect drafted.contains("16 held, 0 returned and 0 passed on, which leaves 9 items")
    expect drafted.contains("Ann Redfern")
    tab.click("Copy")
    expect tab.copied() == drafted

    tab.type("Letter", "Have you looked in the attic?")
    tab.click("Log it as sent")
    tab.click("Correspondence")
    expect tab.texts(css("h3"))[..3] == [
      "Letter to Orrin County Historical Society",
      "Letter to Ashby & Tate, dealers",
      "Reply no. 5, from Orrin County Historical Society",
    ]
    expect signed_in("officer").send(Server.collections.open(1)).letters.last()?.text
      == "Have you looked in the attic?"
  })
}

test "a letter's printout has just its date, its addressee and its words" with test_tabs {
  play(() => {
    (_, _, ben) = new_office()
    moved = Edit.of(Institution { name: kell }, Institution { name: kell, address: "4 Mill Road" })
    _ = ben.send(Server.institutions.update(kell_id, moved))
    tab = ben.open_tab("/collections/1/letter?to=2")
    tab.type("Date on the letter", "2026-12-01")
    tab.type("Letter", "Have you found the ten?")
    tab.set_printing(true)
    printed = tab.screen().lines()[1..]  // The first line is the tab's address.
    expect printed == ["December 1, 2026", "Kell College 4 Mill Road", "Have you found the ten?"]
  })
}

test "a researcher writes on a hunch, and strikes the letter out" with test_tabs {
  play(() => {
    _ = add_baskets(signed_in("officer"))
    tab = joined("ann").open_tab("/collections/1")
    tab.click("Write a letter")
    expect tab.value("Letter").contains("It had 40 items when it reached Harlow Museum")
    tab.type("To", "Kell College")
    tab.click("Log it as sent")
    tab.click("Correspondence")
    tab.click("Strike out letter 1")
    expect tab.is_visible("Letter to Kell College") and tab.is_visible("Struck out")
  })
}

test "a letter needs a collection and a date that has come, and isn't a colleague's to strike" {
  play(() => {
    (ann, bo, officer) = (joined("ann"), joined("bo"), signed_in("officer"))
    id = add_baskets(officer)
    expect log_letter(ann, id + 1, "Kell", "2027-03-01") fails e and e.kind is :not_found
    expect log_letter(ann, id, "Kell", "2027-03-02") fails e and e.kind is :invalid
    log_letter(ann, id, "Kell", "2027-03-01")
    expect not bo.send(Server.collections.open(id)).letters[0].may_change
    expect bo.send(Server.letters.set_struck(id, 1, true)) fails e and e.kind is :forbidden
    officer.send(Server.letters.set_struck(id, 1, true))
  })
}

test "a letter follows its addressee, if that's renamed while it's being written" with test_tabs {
  play(() => {
    (ann, id) = (joined("ann"), add_baskets(signed_in("officer")))
    tab = ann.open_tab("/collections/1/letter?to=1")
    tab.type("Letter", "Have you looked in the attic?")
    tab.click("Edit the address")
    tab.type("Name", "Harlow Gallery")
    tab.type(css("dialog textarea"), "4 Mill Road")
    tab.click("Save")
    tab.click("Log it as sent")
    expect ann.send(Server.collections.open(id)).letters[0].institution == 1
  })
}

test "a letter to the first institution gives the old record's count and year" with test_tabs {
  play(() => {
    drafted = busy_office().1.open_tab("/collections/1/letter?to=1").value("Letter")
    expect drafted.contains(
      "Our records show that you received 214 items in 1904. You have told us of 62 held, 20 returned and 120 passed on, which leaves 12 items"
    )
  })
}

test "a letter tells the original items apart from a loan that came back" with test_tabs {
  play(() => {
    drafted = log_loan().open_tab("/collections/1/letter?to=1").value("Letter")
    expect drafted.contains(
      "Our records show that you received the original 40 items. After that, you received 10 items from Kell. You have told us"
    )
  })
}

// What a reader would take each sender to have sent. A count with no sender of its own goes to the
// next one that its sentence names.
fn credited(letter: Str) -> List<(Text, Int)> {
  var credits = List<(Text, Int)>()
  for sentence in letter.split('.') {
    words = sentence.replace(",", "").words().list()
    var count = 0
    for i in 1..words.size {
      if words[i] == "items" { count += words[i - 1].to_int() else 0 }
      if words[i - 1] == "from" and count > 0 {
        credits.push((Text(words[i]), count))
        count = 0
      }
    }
  }

  credits
}

test "a letter credits each sender with just what it sent" with test_tabs {
  (year, senders) = (each(none, some(1904)), each(0, 1, 2))
  play(() => {
    ann = joined("ann")
    origin = Origin { ..baskets, first_institution: "Harlow", year }
    id = signed_in("officer").send(Server.collections.add(origin))
    log_reply(ann, id, reply_from("Harlow", passed: [("Kell", 10), ("Orrin", 7)]))
    sent_back: List<(Text, Int)> = [("Kell", 4), ("Orrin", 5)]
    for (sender, count) in sent_back[..senders] {
      log_reply(ann, id, reply_from(sender, passed: [("Harlow", count)]))
    }

    tab = ann.open_tab("/collections/1/letter?to=1")
    expect credited(tab.value("Letter")) == sent_back[..senders]
    tab.visit("/collections/1/letter?to=2")
    expect credited(tab.value("Letter")) == [("Harlow", 10)]
  })
}

test "a letter to a name that's typed says what that institution has to explain" with test_tabs {
  play(() => {
    tab = busy_office().1.open_tab("/collections/1/letter")
    tab.type("To", natural_history)
    expect tab.value("Letter").contains("which leaves 12 items to account for")
  })
}

test "the letter that's logged is the one that was copied, though a reply came in between"
    with test_tabs {
  play(() => {
    (officer, ann) = busy_office()
    tab = ann.open_tab("/collections/1/letter?to=3")
    tab.click("Copy")
    log_reply(officer, 1, reply_from(bremer, held: 20))
    wait(15s)
    tab.click("Log it as sent")
    expect ann.send(Server.collections.open(1)).letters.last()?.text == tab.copied()
  })
}

test "a letter is drafted for whoever it's to, until its words are edited" with test_tabs {
  play(() => {
    ann = busy_office().1
    _ = ann.send(Server.institutions.add(Institution { name: "A hunch" }))
    (typed, linked) = (ann.open_tab("/collections/1/letter"), ann.open_tab("/"))
    for id, name in ann.send(Server.institutions.names()).by_id {
      typed.type("To", name)
      linked.visit("/collections/1/letter?to={id}")
      expect typed.value("Letter") == linked.value("Letter")
    }

    typed.type("Letter", "Have you looked in the attic?")
    typed.type("To", natural_history)
    expect typed.value("Letter") == "Have you looked in the attic?"
  })
}

test "nothing that's saved elsewhere changes the words of an open letter" with test_tabs {
  (is_typed, change) = (each(false, true), each("reply", "strike", "sender", "addressee", "signer"))
  play(() => {
    (officer, ann) = busy_office()
    tab = ann.open_tab(
      if is_typed { "/collections/1/letter" } else { "/collections/1/letter?to=4" }
    )
    if is_typed { tab.type("To", orrin) }
    sent = tab.value("Letter")
    match change {
      "reply" => log_reply(officer, 1, reply_from(orrin, held: 20, dated: "2027-02-20"))
      "strike" => officer.send(making(:struck, 5))
      "sender" => rename(officer, 1, natural_history, "Harlow Gallery")
      "addressee" => rename(officer, 4, orrin, "Orrin Museum")
      else => _ = ann.send(Server.account.rename(Edit.of("Ann Redfern", "Ann Tallis")))
    }

    wait(15s)
    expect tab.value("Letter") == sent
  })
}
