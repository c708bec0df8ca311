import calls { Edit, Seen }
import random
import server/scenarios { TestClient, anonymous, kill, start }
import ../share/book { Origin }
import ../share/reply_form { ReplyForm }
import ../share/request { Asking }
import ./collections
import ./helpers/accounts { joined, signed_in }
import ./helpers/calendar { day }
import ./helpers/entries {
  as_it_is, baskets, harlow, harlow_id, kell, log_letter, log_reply, marked, rename, reply_from,
}
import ./helpers/small_books { baskets_and_masks, correct_kells_reply, lot_note }
import ./letters
import ./main { play }
import ./notes
import ./replies
import ./requests
import ./search

with scenarios

fn hits(reader: TestClient, typed: Str) -> List<Hit> {
  found = reader.send(Server.search.find(typed))
  expect found.count == found.hits.size
  found.hits
}

fn places(reader: TestClient, typed: Str) -> List<(Int, Place)> {
  hits(reader, typed).map(it => (it.collection, it.place))
}

test "each entry that has the phrase is found once, and the book stays as it was" {
  play(() => {
    (_, ben) = baskets_and_masks()
    books = [1, 2].map(id => ben.send(Server.collections.open(id)))
    expect places(ben, "1904.17")
      == [(1, :old_record), (1, :reply(1)), (1, :letter(1)), (2, :reply(1))]
    expect places(ben, " CRATES ") == [(1, :event(1, 1))]
    expect places(ben, "VÖLKERKUNDE") == [(2, :reply(1))]
    expect places(ben, "baskets") == [(1, :old_record), (1, :request(1))]
    expect [1, 2].map(id => ben.send(Server.collections.open(id))) == books
  })
}

test "names, dates, figures and renamings aren't searched, and a title doesn't run into its source" {
  play(() => {
    (_, ben) = baskets_and_masks()
    rename(ben, 2, kell, "Kell University")
    for typed in ["1904.*", "crates two", "Harlow", "Kell", "ben", "2026", "30", "", " "] {
      expect places(ben, typed).is_empty()
    }

    for between in ["", " ", "\n"] { expect places(ben, "Baskets{between}Whitcomb").is_empty() }
    expect hits(ben, "T").map(it => marked(it.excerpt))[0] == "Baske[t]s"
    expect places(ben, "T").count(it => it == (1, :old_record)) == 1
  })
}

test "what's struck out is marked, and a corrected reply is found only by its present words" {
  play(() => {
    (_, ben) = baskets_and_masks()
    ben.send(Server.letters.set_struck(1, 1, true))
    correct_kells_reply(ben, "The tag reads 1904.71.")
    if each(false, true) {
      kill()
      start([])
    }

    expect hits(ben, "1904.17").map(it => (it.place, it.mark))
      == [(:old_record, none), (:reply(1), none), (:letter(1), :struck)]
    expect places(ben, "1904.71") == [(2, :reply(1))]
  })
}

test "all the matches are counted, and the first 50 are listed" {
  play(() => {
    (_, ben) = baskets_and_masks()
    for number in 1..=60 {
      log_letter(ben, 2, kell, "2026-05-01", text: "Reminder {number}")
    }

    found = ben.send(Server.search.find("reminder"))
    expect found.count == 60
    expect found.hits.map(it => marked(it.excerpt))
      == List.filled_by(50, i => "[Reminder] {60 - i}")

    log_letter(ben, 1, kell, "2026-05-01", text: "Last reminder")
    both = ben.send(Server.search.find("reminder"))
    expect both.count == 61 and both.hits[0].collection == 1 and both.hits[1..] == found.hits[..49]
  })
}

test "a visitor's search is refused" {
  play(() => {
    _ = baskets_and_masks()
    expect anonymous().send(Server.search.find("1904.17")) fails e and e.kind is :signed_out
  })
}

// ## Cultural notes

test "only an officer's search lists or counts a note" {
  play(() => {
    (officer, ben) = baskets_and_masks()
    without = ["1904.17", "winter"].map(typed => ben.send(Server.search.find(typed)))
    officer.send(Server.notes.add(1, lot_note))
    expect ["1904.17", "winter"].map(typed => ben.send(Server.search.find(typed))) == without
    expect ben.send(Server.notes.find("winter")) fails e and e.kind is :forbidden
    expect anonymous().send(Server.notes.find("winter")) fails e and e.kind is :signed_out
    found = officer.send(Server.notes.find("1904.17"))
    expect found.count == 5 and found.hits[1].place == :note(1)
    expect found.hits.filter(it => it.place != :note(1)) == without[0].hits
  })
}

test "an edited note keeps its place and is found by its present words, and a deleted one isn't" {
  play(() => {
    (officer, ben) = baskets_and_masks()
    officer.send(Server.notes.add(1, lot_note))
    log_letter(ben, 1, harlow, "2026-01-01", text: "May we visit this spring?")
    _ = officer.send(Server.notes.update(1, 1, Edit.of(lot_note, "Not in spring.")))
    _ = officer.send(Server.notes.update(1, 1, Edit.of("Not in spring.", "Never in spring.")))
    expect officer.send(Server.notes.find("winter")).count == 0
    expect officer.send(Server.notes.find("spring")).hits.map(it => it.place)
      == [:letter(2), :note(1)]
    officer.send(Server.notes.delete(1, Seen.of(officer.send(Server.notes.list(1))[0])))
    expect officer.send(Server.notes.find("spring")).hits.map(it => it.place) == [:letter(2)]
  })
}

// ## Any mix of entries

data Added { collection: Int, place: Place, text: Text }

// Adds an entry of any kind. `earlier` is what its collection has already.
fn add_any(
  officer: TestClient,
  edit rng: random.Rng,
  id: Int,
  text: Str,
  earlier: [Place],
) -> Place {
  dated = day("2026-0{2 + rng.below(8)}-01")
  requests_made = earlier.count(it => it is :request(_))
  match rng.below(if requests_made == 0 { 4 } else { 6 }) {
    0 => {
      log_letter(officer, id, harlow, "{dated}", text: text)
      :letter(earlier.count(it => it is :letter(_)) + 1)
    }
    1 => {
      reply = ReplyForm { from: "Museum {earlier.size}", dated, gist: text, figures: none }
      :reply(officer.send(Server.replies.log(id, reply)))
    }
    2 => {
      officer.send(Server.notes.add(id, text))
      :note(earlier.count(it => it is :note(_)) + 1)
    }
    3 => {
      asking = Asking { institution: harlow_id, count: 1, dated: day("2026-01-01"), text }
      :request(officer.send(Server.requests.make(id, asking)))
    }
    else => {
      number = 1 + rng.below(requests_made)
      seen = as_it_is(officer, id, number)
      officer.send(Server.requests.record_outcome(id, seen, :agreed, dated, text))
      :event(number, seen.value.revision + 1)
    }
  }
}

test "results are the entries that have the phrase, by collection and then latest added first" {
  set_time_limit(2m)
  seed = each(1, 2, 3)
  play(() => {
    (officer, ben) = (signed_in("officer"), joined("ben"))
    var rng = random.new(seed), added = List<Added>()
    for title in ["Red masks", "Baskets", "Blue beads"] {
      id = officer.send(Server.collections.add(Origin { ..baskets, title }))
      log_reply(ben, id, ReplyForm { ..reply_from(harlow, held: 40), gist: "All." })
      added.push(Added { collection: id, place: :reply(1), text: "All." })
    }

    colors = ["Red", "RED", "blue", "green"]
    for _ in 0..70 {
      (id, text) = (1 + rng.below(3), "{colors[rng.below(4)]} {colors[rng.below(4)]}")
      earlier = added.filter(it => it.collection == id).map(it => it.place)
      added.push(Added {
        collection: id,
        place: add_any(officer, edit rng, id, text, earlier),
        text,
      })
    }

    // As if they were added last, which puts them first.
    for i, text in ["Red masks", "Baskets", "Blue beads"] {
      added.push(Added { collection: i + 1, place: :old_record, text })
    }

    for typed in ["e", "red", "blue", "red blue"] {
      all = added.reversed()
        .filter(it => it.text.lower_ascii().contains(typed))
        .sorted_by(it => it.collection)
      for (found, expected) in [
        (officer.send(Server.notes.find(typed)), all),
        (ben.send(Server.search.find(typed)), all.filter(it => it.place is not :note(_))),
      ] {
        expect found.count == expected.size
        expect found.hits.map(it => (it.collection, it.place))
          == expected[..min(expected.size, 50)].map(it => (it.collection, it.place))
      }
    }
  })
}
