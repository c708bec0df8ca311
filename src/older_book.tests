// older_book/ is a data folder that was written by the build from before renamings were recorded
// and years were checked. In it, Harlow Museum first received 40 Baskets in 2904. Its reply of 1
// March 2026 holds 30, and passed 10 in 2904 to "Kell Colege", which was then renamed Kell College.
import calls { Edit }
import test_tabs { css }
import server/scenarios { TestClient, kill, start }
import ../share/book { Origin }
import ./collections
import ./helpers/accounts { Leaving, accepts, id_of, invite, leave, people_listed, signed_in }
import ./helpers/calendar { set_date }
import ./helpers/entries {
  asking_for, baskets, hand_over, kell, log_reply, rename, reply_from, to_bring_home, totals,
}
import ./helpers/screens { balance }
import ./institutions
import ./main { play_on }
import ./notes
import ./people

with scenarios

const older_book = embed "older_book/"

// Runs a scene on that book, and gives it an officer.
fn play_older(scene: fn(TestClient)) { play_saved(older_book, scene) }

fn play_saved(folder: [(Str, [u8])], scene: fn(TestClient)) {
  paths = folder.map(((name, _)) => "data/{name}")
  var files = List<(Str, [u8])>()
  for i, (_, bytes) in folder { files.push((paths[i], bytes)) }
  play_on(files, () => {
    // In a scene, no password matches a real hash, so this adds another officer.
    kill()
    start(["ADMIN_EMAIL=successor@example.com"])
    scene(signed_in("successor"))
  })
}

test "an older book opens with the same figures and no renamings, and records the next" {
  play_older(officer => {
    expect totals(officer) == (0, 30, 10)
    expect officer.send(Server.collections.open(1)).renamings.is_empty()
    rename(officer, 2, kell, "Kell University")
    expect officer.send(Server.institutions.list()).map(it => it.former_names) == [[], [kell]]
  })
}

test "an older reply with a transfer in 2904 can change its standing, but a correction mends the year"
    with test_tabs {
  play_older(officer => {
    tab = officer.open_tab("/collections/1?tab=correspondence")
    for (leave_out, count) in [("Strike out", "Restore"), ("Set aside", "Count")] {
      tab.click("{leave_out} no. 1")
      expect balance(tab) == ["0", "0", "40", "40"]
      tab.click("{count} no. 1")
      expect balance(tab) == ["0", "30", "10", "40"]
    }

    tab.click("Correct no. 1")
    if each(false, true) { tab.type("What it says", "They checked again.") }
    tab.click("Save")
    expect tab.texts(css(".transfer .field-error"))
      == ["2904 is later than the reply's year, 2026."]
    tab.type("Year", "1904")
    tab.click("Save")
    expect tab.texts(css(".correspondence > li > .legend > .passed"))
      == ["Passed 10 to Kell College in 1904"]
  })
}

test "an older collection of 2904 still takes replies, but a correction mends the year" {
  play_older(officer => {
    log_reply(officer, 1, reply_from(kell, held: 10))
    saved = Origin { ..baskets, year: 2904 }
    kept = Edit.of(saved, Origin { ..saved, title: each("Baskets", "Lake baskets") })
    expect officer.send(Server.collections.correct(1, kept)) fails e and e.field == "year"
    mended = Origin { ..saved, year: 1904 }
    expect officer.send(Server.collections.correct(1, Edit.of(saved, mended))) == mended
  })
}

// The last build without requests wrote this one. Harlow Museum holds 22 of 40 Baskets, returned 5,
// and passed 10 to Kell College and 2 to Orrin Gallery. Kell holds 7, and returned 1.
const book_before_requests = embed "book_before_requests/"

test "a book from before requests opens with the same figures, and nothing yet asked for" {
  play_saved(book_before_requests, officer => {
    expect totals(officer) == (6, 29, 5)
    expect officer.send(Server.collections.open(1)).requests.is_empty()
    expect to_bring_home(officer) == ["Harlow Museum: 22, 0, 22", "Kell College: 7, 0, 7"]

    _ = officer.send(asking_for(20))
    hand_over(officer, 12)
    kill()
    start([])
    expect totals(officer) == (18, 17, 5)
  })
}

// The last build without a search wrote this one. Baskets has a note, and then a letter.
const book_before_search = embed "book_before_search/"

test "a note from before the search is found, and keeps its place when it's edited" {
  play_saved(book_before_search, officer => {
    if each(false, true) {
      _ = officer.send(
        Server.notes.update(1, 1, Edit.of("These are only handled in winter.", "Winter only."))
      )
      kill()
      start([])
    }

    expect officer.send(Server.notes.find("winter")).hits.map(it => it.place)
      == [:letter(1), :note(1)]
  })
}

// The last build that didn't record an invitation's sender wrote this one, on 9 January 2027. Zoe
// is a second officer, and Ben is a researcher. Zoe has invited Pat, and the first officer Lee.
const book_before_senders = embed "book_before_senders/"

const pats_link = "80d9b704982547452e5d99fa5e594b8n"

test "an older invitation works until any officer is disabled or made a researcher" {
  (how, leaver) = (each(Leaving.disabled, :demoted), each("zoe", "officer", "ben"))
  play_saved(book_before_senders, _ => {
    set_date("2027-01-10")  // A link lasts a week.
    officer = signed_in("successor")
    officer.send(Server.people.set_role(id_of(officer, "zoe"), :officer))
    officer.send(Server.people.set_disabled(id_of(officer, "zoe"), false))
    lees_link = invite(officer, "lee")
    officer.send(leave(how, id_of(officer, leaver)))
    expect people_listed(officer).has("pat") == (leaver == "ben")
    expect accepts(pats_link) == (leaver == "ben")
    expect accepts(lees_link)
  })
}

test "an older invitation outlasts a change to an officer who hasn't joined" {
  how = each(Leaving.disabled, :demoted)
  play_saved(book_before_senders, officer => {
    officer.send(leave(how, id_of(officer, "pat")))
    expect people_listed(officer) == ["officer", "zoe", "ben", "pat", "lee", "successor"]
  })
}
