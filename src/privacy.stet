// Proves that nothing a researcher can read depends on the cultural notes. Nothing calls this code.
// A new query can't reach the notes without a Staff (`State.notes_for`), whether or not it's here.
import server/backend { Now, User }
import ./account
import ./collections
import ./institutions
import ./leads
import ./state { Notes, State }

type Outcome<T, E> = replied(T) | refused(E)

fn outcome<T, E>(query: fn() -> T fails E) -> Outcome<T, E> {
  :replied(query() catch refusal { return :refused(refusal) })
}

// Whether a query gives the same answer, or the same refusal, when all the notes are replaced.
fn ignores_notes<T: Owned, E: Owned>(
  edit db: State,
  take other: Notes,
  query: fn(State) -> T fails E,
) -> ProofOnly<Bool> {
  before = outcome(() => query(db))
  db.replace_notes(other)
  after = outcome(() => query(db))
  proof_only(identical(before, after))
}

pub fn own_account_ignores_notes(edit db: State, take other: Notes, user: User) -> ProofOnly<Bool>
    fails nothing {
  claim result

  ignores_notes(edit db, other, it => account.me(user, it))
}

pub fn book_ignores_notes(edit db: State, take other: Notes, user: User, id: Int) -> ProofOnly<Bool>
    fails nothing {
  claim result

  ignores_notes(edit db, other, it => collections.open(user, it, id))
}

pub fn collections_ignore_notes(edit db: State, take other: Notes, user: User) -> ProofOnly<Bool>
    fails nothing {
  claim result

  ignores_notes(edit db, other, it => collections.list(user, it))
}

pub fn institutions_ignore_notes(edit db: State, take other: Notes, user: User) -> ProofOnly<Bool>
    fails nothing {
  claim result

  ignores_notes(edit db, other, it => (institutions.list(user, it), institutions.names(user, it)))
}

pub fn all_leads_ignore_notes(
  edit db: State,
  take other: Notes,
  user: User,
  now: Now,
) -> ProofOnly<Bool> fails nothing {
  claim result

  ignores_notes(edit db, other, it => leads.in_all(user, it, now))
}

pub fn leads_ignore_notes(
  edit db: State,
  take other: Notes,
  user: User,
  now: Now,
  id: Int,
) -> ProofOnly<Bool> fails nothing {
  claim result

  ignores_notes(edit db, other, it => leads.in_collection(user, it, now, id))
}
