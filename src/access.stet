// Who may see and do what. Queries and mutations get their rows from these functions, and don't
// test the user themselves. Everyone who can sign in was invited to work on the whole book.
import calls
import server/backend { Staff, Tx, User }
import server/private_rows { Private }
import ../share/directory { Institution }
import ./records { Collection, Letter, Note, Renaming, Reply, Request, SavedInstitution, Stamp }
import ./roles { officer_rank }
import ./state { State }

pub fn is_officer(user: User) -> Bool { user.role >= officer_rank }

pub fn institution(db: State, _user: User, id: Int) -> Institution {
  db.institutions.get(id)?.details else fail calls.not_found("That institution isn't in the book.")
}

pub fn institutions(db: State, _user: User) -> List<(Int, SavedInstitution)> {
  db.institutions.all().to_list()
}

// An institution's renamings, with their numbers, oldest first.
pub fn renamings(db: State, _user: User, id: Int) -> List<(Int, Renaming)> {
  claim every i in 1..result.size { result[i - 1].0 <= result[i].0 }

  rows = db.renamings.all().under(id).to_list()
  prove every it in rows { it.0.0 == id }
  prove every i in 1..rows.size { rows[i - 1].0 < rows[i].0 }
  rows.map(((key, renaming)) => (key.1, renaming))
}

pub fn collection(db: State, _user: User, id: Int) -> Collection {
  db.collections.get(id) else fail calls.not_found("That collection isn't in the book.")
}

// Get the collections one at a time, since a copy of them all may not fit in a request's memory.
pub fn collection_ids(db: State, _user: User) -> List<Int> { db.collections.all().keys() }

// A collection's letters, with their numbers.
pub fn letters(db: State, _user: User, id: Int) -> List<(Int, Letter)> {
  claim every it in result { db.letters.row((id, it.0)) == it.1 }
  claim every number: Int {
    db.letters.row((id, number)) is none or result.any(it => it.0 == number)
  }

  claim is_by_number(result) and result == letters_in(db, id)

  rows = db.letters.all().under(id).to_list()
  prove every it in rows { it.0.0 == id }
  prove every i, row in rows {
    every earlier in rows[..i] { earlier.0 < row.0 }
  }

  prove every number: Int {
    db.letters.row((id, number)) is none or rows.any(it => it.0 == (id, number))
  }

  proof same_members_sorted(
    rows,
    db.letters.entries().filter(it => it.0.0 == id),
    (a, b) => a.0 < b.0,
  )
  rows.map(((key, letter)) => (key.1, letter))
}

pub spec fn letters_in(db: State, id: Int) -> [(Int, Letter)] {
  db.letters.entries().filter(it => it.0.0 == id).map(it => (it.0.1, it.1))
}

// The numbers rise, so none comes twice.
pub spec fn is_by_number<T>(rows: [(Int, T)]) -> Bool {
  every i, row in rows {
    every earlier in rows[..i] { earlier.0 < row.0 }
  }
}

// The page is sent this answer too, so it offers only what the server would allow.
pub fn may_change(user_id: Str, rank: Int, logged: Stamp) -> Bool {
  logged.by == user_id or rank >= officer_rank
}

fn check_may_change(tx: Tx, logged: Stamp) {
  if not may_change(tx.user_id, tx.role, logged) {
    fail calls.forbidden("Only the person who logged that, or the officer, can change it.")
  }
}

pub fn reply_to_change(from: Collection, tx: Tx, number: Int) -> read Reply {
  if not (1 <= number <= from.replies.size) {
    fail calls.not_found("That reply isn't in the book.")
  }

  reply = from.replies[number - 1]
  check_may_change(tx, reply.logged)
  reply
}

// Any officer may change any request.
pub fn request_to_change(from: Collection, _officer: Staff, number: Int) -> Request {
  if not (1 <= number <= from.requests.size) {
    fail calls.not_found("That request isn't in the book.")
  }

  from.requests[number - 1]
}

pub fn letter_to_change(db: State, tx: Tx, id: Int, number: Int) -> Letter {
  letter = db.letters.get((id, number)) else fail calls.not_found("That letter isn't in the book.")
  check_may_change(tx, letter.logged)
  letter
}

// The notes belong to whoever holds the office, so they pass to a successor.
pub fn for_officers(take secret: Note) -> Private<Note> { Private("officers", secret) }

// This is the only way to look inside a note, as a claim in main.stet says.
pub fn note(db: State, officer: Staff, id: Int, number: Int) -> Note {
  claim if succeeds { User.of_staff(officer).role >= officer_rank }

  if not is_officer(User.of_staff(officer)) {
    fail calls.forbidden("Only the officer can read cultural notes.")
  }

  stored =
    db.notes_for(officer).get((id, number)) else fail calls.not_found("That note has been deleted.")
  stored.read(private_rows.read_as(stored.owner)) else panic("it's read as its owner")
}
