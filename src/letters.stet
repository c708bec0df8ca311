// The letters that the office has sent. The app drafts and records them, and people post them.
import time
import server/backend { Tx, User }
import ../share/book { LetterText }
import ../share/directory { InstitutionName }
import ./access
import ./dates
import ./institutions { can_be_name, is_named }
import ./record_keeping { is_possible_date }
import ./records { Letter, Stamp }
import ./roles { officer_rank }
import ./state { State }

pub data LetterForm { to: InstitutionName, dated: time.Date, text: LetterText }

export mutation log(user: User, edit db: State, edit tx: Tx, id: Int, letter: LetterForm) {
  claim if (old db).collections.has(id)
      and is_possible_date(letter.dated, tx.now)
      and can_be_name(letter.to) {
    succeeds
  }

  claim if succeeds {
    db.letters.row((id, (old db).letters.count_under(id) + 1)) is some(saved)
      and is_named(db.institutions, saved.institution, letter.to)
      and saved.dated == letter.dated
      and saved.text == letter.text
      and not saved.is_struck
  }

  _ = access.collection(db, user, id)
  dates.check_possible(letter.dated, tx.now)
  institution = institutions.find_or_add(edit db.institutions, letter.to)
  logged = Stamp { by: tx.user_id, at: tx.now }
  number = db.letters.count_under(id) + 1
  db.letters.insert((id, number), Letter {
    institution,
    dated: letter.dated,
    text: letter.text,
    logged,
  })
}

// A letter's words never change, so there's nothing that an old screen could have missed.
export mutation set_struck(edit db: State, edit tx: Tx, id: Int, number: Int, is_struck: Bool) {
  claim succeeds
    == ((old db).letters.row((id, number)) is some(it)
      and (it.logged.by == tx.user_id or tx.role >= officer_rank))
  claim if succeeds { db.letters.row((id, number))?.is_struck == is_struck }
  claim db.letters.differs_only_at(old db.letters, (id, number))

  letter = access.letter_to_change(db, tx, id, number)
  db.letters.put((id, number), Letter { ..letter, is_struck })
}
