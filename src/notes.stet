// The officer's cultural notes. They have a table of their own and are numbered apart from
// everything else, so that not even a gap in some numbering tells a researcher of one.
import calls { Edit, Seen }
import server/backend { Staff, Tx, User }
import ../share/book { Signature }
import ./access
import ./collections { signature }
import ./records { Note, Stamp }
import ./state { State }

pub type NoteText = records.NoteText
pub data CulturalNote { key number: Int, text: NoteText, written: Signature }

export query list(officer: Staff, db: State, id: Int) -> List<CulturalNote> {
  user = User.of_staff(officer)
  _ = access.collection(db, user, id)
  db.notes.all()
    .under(id)
    .keys()
    .map(((_, number)) => { shown(db, number, access.note(db, user, id, number)) })
}

export mutation add(officer: Staff, edit db: State, edit tx: Tx, id: Int, text: NoteText) {
  _ = access.collection(db, User.of_staff(officer), id)
  number = (db.notes.all().under(id).keys().last()?.1 else 0) + 1
  save(edit db, tx, id, number, text)
}

export mutation update(
  officer: Staff,
  edit db: State,
  edit tx: Tx,
  id: Int,
  number: Int,
  change: Edit<NoteText>,
) -> NoteText {
  saved = access.note(db, User.of_staff(officer), id, number)
  text = change.over(saved.text)
  if text != saved.text { save(edit db, tx, id, number, text) }
  text
}

export mutation delete(officer: Staff, edit db: State, id: Int, seen: Seen<CulturalNote>) {
  number = seen.value.number
  seen.check_unchanged(shown(db, number, access.note(db, User.of_staff(officer), id, number)))
  db.notes.remove((id, number))
}

fn save(edit db: State, tx: Tx, id: Int, number: Int, text: NoteText) {
  written = Stamp { by: tx.user_id, at: tx.now }
  db.notes.put((id, number), access.for_officers(Note { text, written }))
}

fn shown(db: State, number: Int, note: Note) -> CulturalNote {
  CulturalNote { number, text: note.text, written: signature(db, note.written) }
}
