// Proves that nothing a researcher can read depends on the cultural notes. Nothing calls this code.
// A new query can't reach the notes without a Staff (`State.notes_for`), whether or not it's here.
import calls { Edit, Seen }
import server/backend { Now, Tx, User }
import ../share/book { ReplyVersion }
import ../share/directory { Institution }
import ../share/reply { Standing }
import ../share/reply_form { ReplyForm }
import ./account
import ./collections
import ./holdings
import ./institutions
import ./leads
import ./letters { LetterForm }
import ./replies
import ./search
import ./state { Notes, State, UserName }

type Answer<T, E> = replied(T) | refused(E)

fn answer_to<T, E>(query: fn() -> T fails E) -> Answer<T, E> {
  :replied(query() catch refusal { return :refused(refusal) })
}

// Whether a query gives the same answer, or the same refusal, when all the notes are replaced.
fn ignores_notes<T: Owned, E: Owned>(
  edit db: State,
  take other: Notes,
  query: fn(State) -> T fails E,
) -> ProofOnly<Bool> {
  before = answer_to(() => query(db))
  db.replace_notes(other)
  after = answer_to(() => query(db))
  proof_only(identical(before, after))
}

pub fn own_account_ignores_notes(edit db: State, take other: Notes, user: User) -> ProofOnly<Bool>
    fails nothing {
  claim result

  ignores_notes(edit db, other, it => account.me(user, it))
}

pub fn book_ignores_notes(edit db: State, take other: Notes, user: User, id: Int) -> ProofOnly<Bool>
    fails nothing {
  claim result

  ignores_notes(edit db, other, it => collections.open(user, it, id))
}

pub fn collections_ignore_notes(
  edit db: State,
  take other: Notes,
  user: User,
  now: Now,
) -> ProofOnly<Bool> fails nothing {
  claim result

  ignores_notes(edit db, other, it => collections.list(user, it, now))
}

pub fn institutions_ignore_notes(edit db: State, take other: Notes, user: User) -> ProofOnly<Bool>
    fails nothing {
  claim result

  ignores_notes(edit db, other, it => (institutions.list(user, it), institutions.names(user, it)))
}

pub fn all_leads_ignore_notes(
  edit db: State,
  take other: Notes,
  user: User,
  now: Now,
) -> ProofOnly<Bool> fails nothing {
  claim result

  ignores_notes(edit db, other, it => leads.in_all(user, it, now))
}

pub fn leads_ignore_notes(
  edit db: State,
  take other: Notes,
  user: User,
  now: Now,
  id: Int,
) -> ProofOnly<Bool> fails nothing {
  claim result

  ignores_notes(edit db, other, it => leads.in_collection(user, it, now, id))
}

pub fn all_holdings_ignore_notes(
  edit db: State,
  take other: Notes,
  user: User,
  now: Now,
) -> ProofOnly<Bool> fails nothing {
  claim result

  ignores_notes(edit db, other, it => holdings.in_all(user, it, now))
}

pub fn holdings_ignore_notes(
  edit db: State,
  take other: Notes,
  user: User,
  now: Now,
  id: Int,
) -> ProofOnly<Bool> fails nothing {
  claim result

  ignores_notes(edit db, other, it => holdings.in_collection(user, it, now, id))
}

pub fn search_ignores_notes(
  edit db: State,
  take other: Notes,
  user: User,
  typed: Text,
) -> ProofOnly<Bool> fails nothing {
  claim result

  ignores_notes(edit db, other, it => search.find(user, it, typed))
}

// ## What a researcher may write

// Whether a mutation gives the same answer or refusal, and leaves the rest of the book the same,
// when all the notes are replaced.
fn write_ignores_notes<T: Owned, E: Owned>(
  db: State,
  tx: Tx,
  take other: Notes,
  mutation: fn(edit State, edit Tx) -> T fails E,
) -> ProofOnly<Bool> {
  var other_book = copy db
  other_book.replace_notes(other)
  ours = dry_run(copy db, copy tx, mutation)
  theirs = dry_run(take other_book, copy tx, mutation)
  proof_only(
    identical(ours.answer, theirs.answer)
      and identical(ours.tx, theirs.tx)
      and ours.db.differs_only_in_notes(theirs.db)
  )
}

data DryRun<T, E> { answer: Answer<T, E>, db: State, tx: Tx }

fn dry_run<T: Owned, E: Owned>(
  take db: State,
  take tx: Tx,
  mutation: fn(edit State, edit Tx) -> T fails E,
) -> DryRun<T, E> {
  answer = answer_to(() => mutation(edit db, edit tx))
  DryRun { answer, db, tx }
}

pub fn changing_own_name_ignores_notes(
  db: State,
  tx: Tx,
  take other: Notes,
  user: User,
  change: Edit<UserName>,
) -> ProofOnly<Bool> fails nothing {
  claim result

  write_ignores_notes(db, tx, other, (edit it, _) => account.rename(user, edit it, change))
}

pub fn adding_institution_ignores_notes(
  db: State,
  tx: Tx,
  take other: Notes,
  user: User,
  details: Institution,
) -> ProofOnly<Bool> fails nothing {
  claim result

  write_ignores_notes(db, tx, other, (edit it, _) => institutions.add(user, edit it, details))
}

pub fn editing_institution_ignores_notes(
  db: State,
  tx: Tx,
  take other: Notes,
  user: User,
  id: Int,
  change: Edit<Institution>,
) -> ProofOnly<Bool> fails nothing {
  claim result

  write_ignores_notes(
    db,
    tx,
    other,
    (edit it, edit its_tx) => institutions.update(user, edit it, edit its_tx, id, change),
  )
}

pub fn logging_letter_ignores_notes(
  db: State,
  tx: Tx,
  take other: Notes,
  user: User,
  id: Int,
  letter: LetterForm,
) -> ProofOnly<Bool> fails nothing {
  claim result

  write_ignores_notes(
    db,
    tx,
    other,
    (edit it, edit its_tx) => letters.log(user, edit it, edit its_tx, id, letter),
  )
}

pub fn striking_letter_ignores_notes(
  db: State,
  tx: Tx,
  take other: Notes,
  id: Int,
  number: Int,
  is_struck: Bool,
) -> ProofOnly<Bool> fails nothing {
  claim result

  write_ignores_notes(
    db,
    tx,
    other,
    (edit it, edit its_tx) => letters.set_struck(edit it, edit its_tx, id, number, is_struck),
  )
}

pub fn logging_reply_ignores_notes(
  db: State,
  tx: Tx,
  take other: Notes,
  user: User,
  id: Int,
  reply: ReplyForm,
  is_set_aside: Bool,
) -> ProofOnly<Bool> fails nothing {
  claim result

  write_ignores_notes(
    db,
    tx,
    other,
    (edit it, edit its_tx) => replies.log(
      user,
      edit it,
      edit its_tx,
      id,
      reply,
      is_set_aside: is_set_aside,
    ),
  )
}

pub fn correcting_reply_ignores_notes(
  db: State,
  tx: Tx,
  take other: Notes,
  user: User,
  id: Int,
  number: Int,
  change: Edit<ReplyForm>,
) -> ProofOnly<Bool> fails nothing {
  claim result

  write_ignores_notes(
    db,
    tx,
    other,
    (edit it, edit its_tx) => replies.correct(user, edit it, edit its_tx, id, number, change),
  )
}

pub fn one_standing_ignores_notes(
  db: State,
  tx: Tx,
  take other: Notes,
  user: User,
  id: Int,
  seen: Seen<ReplyVersion>,
  standing: Standing,
) -> ProofOnly<Bool> fails nothing {
  claim result

  write_ignores_notes(
    db,
    tx,
    other,
    (edit it, edit its_tx) => replies.set_standing(user, edit it, edit its_tx, id, seen, standing),
  )
}

pub fn several_standings_ignores_notes(
  db: State,
  tx: Tx,
  take other: Notes,
  user: User,
  id: Int,
  seen: Seen<List<ReplyVersion>>,
  standing: Standing,
) -> ProofOnly<Bool> fails nothing {
  claim result

  write_ignores_notes(
    db,
    tx,
    other,
    (edit it, edit its_tx) => replies.set_standings(user, edit it, edit its_tx, id, seen, standing),
  )
}
