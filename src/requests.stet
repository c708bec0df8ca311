// Asking an institution for the items that it holds. Only an officer does, and everyone can read
// it.
import calls
import server/backend { Staff, Tx, User }
import ../share/request { Asking }
import ./access
import ./collections
import ./dates
import ./records { Request, Stamp }
import ./state { State }

// Returns the request's number.
export mutation make(officer: Staff, edit db: State, edit tx: Tx, id: Int, asking: Asking) -> Int {
  user = User.of_staff(officer)
  var collection = access.collection(db, user, id)
  name = access.institution(db, user, asking.institution).name
  dates.check_possible(asking.dated, tx.now)
  held = collection.trail().account(asking.institution).held
  outstanding = collection.outstanding_at(asking.institution)
  if asking.count > held - outstanding {
    fail calls.invalid(
      "That's more than is left to ask for. {name} holds {held.with_commas()}, with {outstanding.with_commas()} outstanding.",
      field: "count",
    )
  }

  collection.requests.push(Request { asking, logged: Stamp { by: tx.user_id, at: tx.now } })
  collections.save(edit db, user, id, collection)
  collection.requests.size
}
