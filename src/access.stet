// Who may see and do what. Queries and mutations get their rows from these functions, and don't
// test the user themselves. Everyone who can sign in was invited to work on the whole book.
import calls
import server/backend { User }
import ../share/directory { Institution }
import ./roles { officer_rank }
import ./state { State }

pub fn is_officer(user: User) -> Bool { user.role >= officer_rank }

pub fn institution(db: State, _user: User, id: Int) -> Institution {
  db.institutions.get(id)?.details else fail calls.not_found("That institution isn't in the book.")
}

pub fn institutions(db: State, _user: User) -> Map<Int, Institution> {
  Map.of(db.institutions.all().to_list(), ((id, saved)) => (id, saved.details))
}
