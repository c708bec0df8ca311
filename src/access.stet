// Who may see and do what. Queries and mutations get their rows from these functions, and don't
// test the user themselves. Everyone who can sign in was invited to work on the whole book.
import calls
import server/backend { User }
import ../share/directory { Institution }
import ./records { Collection, SavedInstitution }
import ./roles { officer_rank }
import ./state { State }

pub fn is_officer(user: User) -> Bool { user.role >= officer_rank }

pub fn institution(db: State, _user: User, id: Int) -> Institution {
  db.institutions.get(id)?.details else fail calls.not_found("That institution isn't in the book.")
}

pub fn institutions(db: State, _user: User) -> List<(Int, SavedInstitution)> {
  db.institutions.all().to_list()
}

pub fn collection(db: State, _user: User, id: Int) -> Collection {
  db.collections.get(id) else fail calls.not_found("That collection isn't in the book.")
}

pub fn collections(db: State, _user: User) -> List<(Int, Collection)> {
  db.collections.all().to_list()
}
