// The officer's cultural notes. They have a table of their own and are numbered apart from
// everything else, so that not even a gap in some numbering tells a researcher of one. Each
// mutation claims to change nothing else, so no note is copied to where a researcher could read it.
import calls { Edit, Seen }
import server/backend { Staff, Tx, User }
import ../share/book { Signature }
import ./access { is_by_number }
import ./collections { signature }
import ./phrases { Phrase }
import ./records { Note, Stamp }
import ./search { Found, Place }
import ./search_promises { has_phrase, matching, times_listed }
import ./state { State }

pub type NoteText = records.NoteText
pub data CulturalNote { key number: Int, text: NoteText, written: Signature }

export query list(officer: Staff, db: State, id: Int) -> List<CulturalNote> {
  _ = access.collection(db, User.of_staff(officer), id)
  notes_on(db, officer, id).map(((number, note)) => shown(db, number, note))
}

// An officer's search, which is like `search.find` but looks through the notes too.
export query find(officer: Staff, db: State, typed: Text) -> Found {
  claim if succeeds {
    result.count
        == db.collections.entries().sum(it => matching_for(db, officer, it.0, Phrase(typed)))
      and result.hits.size == min(result.count, 50)
  }

  claim if succeeds {
    every it in result.hits {
      has_phrase(db, it.collection, readable(db, officer, it.collection), it.place, Phrase(typed))
    }
  }

  claim if succeeds {
    every id: Int, place: Place { times_listed(result, id, place) <= 1 }
  }

  (user, phrase) = (User.of_staff(officer), Phrase(typed))
  ids = access.collection_ids(db, user)
  var found = Found {}
  for done, id in ids {
    invariant found.count == ids[..done].sum(it => matching_for(db, officer, it, phrase))
    invariant found.hits.size == min(found.count, 50)
    invariant every other: Int, place: Place {
      times_listed(found, other, place) <= Int(
        ids[..done].has(other)
          and has_phrase(db, other, readable(db, officer, other), place, phrase)
      )
    }

    found.look_through(user, db, id, notes_on(db, officer, id), phrase)
  }

  found
}

spec fn readable(db: State, officer: Staff, id: Int) -> [(Int, Note)] {
  notes_on(db, officer, id) catch _ { [] }
}

spec fn matching_for(db: State, officer: Staff, id: Int, phrase: Phrase) -> Int {
  matching(db, id, phrase) + readable(db, officer, id).count(it => phrase.is_in(it.1.text))
}

// A collection's notes, with their numbers.
fn notes_on(db: State, officer: Staff, id: Int) -> List<(Int, Note)> {
  claim if succeeds { is_by_number(result) }

  keys = db.notes_for(officer).all().under(id).keys()
  prove every it in keys { it.0 == id }
  prove every i, key in keys {
    every earlier in keys[..i] { earlier < key }
  }

  keys.map(((_, number)) => (number, access.note(db, officer, id, number)))
}

export mutation add(officer: Staff, edit db: State, edit tx: Tx, id: Int, text: NoteText) {
  claim db.differs_only_in_notes(old db)

  _ = access.collection(db, User.of_staff(officer), id)
  number = (db.notes_for(officer).all().under(id).keys().last()?.1 else 0) + 1
  save(edit db, officer, tx, id, number, text, none)
}

export mutation update(
  officer: Staff,
  edit db: State,
  edit tx: Tx,
  id: Int,
  number: Int,
  change: Edit<NoteText>,
) -> NoteText {
  claim db.differs_only_in_notes(old db)

  saved = access.note(db, officer, id, number)
  text = change.over(saved.text)
  if text != saved.text { save(edit db, officer, tx, id, number, text, saved.added()) }
  text
}

export mutation delete(officer: Staff, edit db: State, id: Int, seen: Seen<CulturalNote>) {
  claim db.differs_only_in_notes(old db)

  number = seen.value.number
  seen.check_unchanged(shown(db, number, access.note(db, officer, id, number)))
  db.notes_for(officer).remove((id, number))
}

fn save(
  edit db: State,
  officer: Staff,
  tx: Tx,
  id: Int,
  number: Int,
  text: NoteText,
  first_written: Moment?,
) {
  written = Stamp { by: tx.user_id, at: tx.now }
  db.notes_for(officer)
    .put((id, number), access.for_officers(Note { text, written, first_written }))
}

fn shown(db: State, number: Int, note: Note) -> CulturalNote {
  CulturalNote { number, text: note.text, written: signature(db, note.written) }
}
