// The officer's cultural notes. They have a table of their own and are numbered apart from
// everything else, so that not even a gap in some numbering tells a researcher of one. Each
// mutation claims to change nothing else, so no note is copied to where a researcher could read it.
import calls { Edit, Seen }
import server/backend { Staff, Tx, User }
import ../share/book { Signature }
import ./access
import ./collections { signature }
import ./phrases { Phrase }
import ./records { Note, Stamp }
import ./search { Found }
import ./state { State }

pub type NoteText = records.NoteText
pub data CulturalNote { key number: Int, text: NoteText, written: Signature }

export query list(officer: Staff, db: State, id: Int) -> List<CulturalNote> {
  _ = access.collection(db, User.of_staff(officer), id)
  notes_on(db, officer, id).map(((number, note)) => shown(db, number, note))
}

// An officer's search, which is like `search.find` but looks through the notes too.
export query find(officer: Staff, db: State, typed: Text) -> Found {
  (user, phrase) = (User.of_staff(officer), Phrase(typed))
  var found = Found {}
  for id in access.collection_ids(db, user) {
    found.look_through(user, db, id, notes_on(db, officer, id), phrase)
  }

  found
}

// A collection's notes, with their numbers.
fn notes_on(db: State, officer: Staff, id: Int) -> List<(Int, Note)> {
  db.notes_for(officer)
    .all()
    .under(id)
    .keys()
    .map(((_, number)) => (number, access.note(db, officer, id, number)))
}

export mutation add(officer: Staff, edit db: State, edit tx: Tx, id: Int, text: NoteText) {
  claim db.differs_only_in_notes(old db)

  _ = access.collection(db, User.of_staff(officer), id)
  number = (db.notes_for(officer).all().under(id).keys().last()?.1 else 0) + 1
  save(edit db, officer, tx, id, number, text, none)
}

export mutation update(
  officer: Staff,
  edit db: State,
  edit tx: Tx,
  id: Int,
  number: Int,
  change: Edit<NoteText>,
) -> NoteText {
  claim db.differs_only_in_notes(old db)

  saved = access.note(db, officer, id, number)
  text = change.over(saved.text)
  if text != saved.text { save(edit db, officer, tx, id, number, text, saved.added()) }
  text
}

export mutation delete(officer: Staff, edit db: State, id: Int, seen: Seen<CulturalNote>) {
  claim db.differs_only_in_notes(old db)

  number = seen.value.number
  seen.check_unchanged(shown(db, number, access.note(db, officer, id, number)))
  db.notes_for(officer).remove((id, number))
}

fn save(
  edit db: State,
  officer: Staff,
  tx: Tx,
  id: Int,
  number: Int,
  text: NoteText,
  first_written: Moment?,
) {
  written = Stamp { by: tx.user_id, at: tx.now }
  db.notes_for(officer)
    .put((id, number), access.for_officers(Note { text, written, first_written }))
}

fn shown(db: State, number: Int, note: Note) -> CulturalNote {
  CulturalNote { number, text: note.text, written: signature(db, note.written) }
}
