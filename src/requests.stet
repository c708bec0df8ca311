// Asking an institution for the items that it holds, and recording what comes of it.
import calls { Seen }
import time
import server/backend { Staff, Tx, User }
import ../share/book { Prose }
import ../share/request { Asking, Event, Outcome, RequestVersion }
import ../share/trail { PositiveCount }
import ./access
import ./collections
import ./dates
import ./records { Request, SavedEvent, Stamp }
import ./state { State }

// Returns the request's number.
export mutation make(officer: Staff, edit db: State, edit tx: Tx, id: Int, asking: Asking) -> Int {
  user = User.of_staff(officer)
  var collection = access.collection(db, user, id)
  name = access.institution(db, user, asking.institution).name
  dates.check_possible(asking.dated, tx.now)
  held = collection.trail().account(asking.institution).held
  outstanding = collection.outstanding_at(asking.institution)
  if asking.count > held - outstanding {
    fail calls.invalid(
      "That's more than is left to ask for. {name} holds {held.with_commas()}, with {outstanding.with_commas()} outstanding.",
      field: "count",
    )
  }

  collection.requests.push(Request { asking, logged: Stamp { by: tx.user_id, at: tx.now } })
  collections.save(edit db, user, id, collection)
  collection.requests.size
}

export mutation record_outcome(
  officer: Staff,
  edit db: State,
  edit tx: Tx,
  id: Int,
  seen: Seen<RequestVersion>,
  outcome: Outcome,
  dated: time.Date,
  words: Prose,
) {
  record(officer, edit db, tx, id, seen, Event { kind: :outcome(outcome), dated, words })
}

export mutation record_handover(
  officer: Staff,
  edit db: State,
  edit tx: Tx,
  id: Int,
  seen: Seen<RequestVersion>,
  count: PositiveCount,
  dated: time.Date,
  words: Prose,
) {
  record(officer, edit db, tx, id, seen, Event { kind: :handover(count), dated, words })
}

fn record(
  officer: Staff,
  edit db: State,
  tx: Tx,
  id: Int,
  seen: Seen<RequestVersion>,
  event: Event,
) {
  (user, number) = (User.of_staff(officer), seen.value.number)
  var collection = access.collection(db, user, id)
  var request = access.request_to_change(collection, officer, number)

  // Otherwise two officers could each enter the same handover.
  seen.check_unchanged(RequestVersion { number, revision: request.revision() })
  check_follows(request, event, tx.now)
  request.events.push(SavedEvent { event, logged: Stamp { by: tx.user_id, at: tx.now } })
  collection.requests[number - 1] = request
  collections.save(edit db, user, id, collection)
}

fn check_follows(request: Request, event: Event, now: Moment) {
  if request.stage() is not :open { fail calls.invalid("That request is no longer open.") }
  dates.check_possible(event.dated, now)
  if event.dated < request.asking.dated {
    fail calls.invalid("That's before the request's date, {request.asking.dated}.", field: "dated")
  }

  outstanding = request.outstanding()
  if event.kind is :handover(count) and count > outstanding {
    fail calls.invalid(
      "That's more than the {outstanding.with_commas()} outstanding.",
      field: "count",
    )
  }
}

// Nothing is edited or restored, so an old screen can't strike out anything but what it showed.
export mutation strike(officer: Staff, edit db: State, edit tx: Tx, id: Int, number: Int) {
  user = User.of_staff(officer)
  var collection = access.collection(db, user, id)
  request = access.request_to_change(collection, officer, number)
  if request.struck is not none { return }
  if request.handed_over() > 0 {
    fail calls.invalid("That request has a handover that stands. Strike that out first.")
  }

  collection.requests[number - 1].struck = Stamp { by: tx.user_id, at: tx.now }
  collections.save(edit db, user, id, collection)
}

export mutation strike_event(
  officer: Staff,
  edit db: State,
  edit tx: Tx,
  id: Int,
  number: Int,
  event: Int,
) {
  user = User.of_staff(officer)
  var collection = access.collection(db, user, id)
  request = access.request_to_change(collection, officer, number)
  if not (1 <= event <= request.events.size) {
    fail calls.not_found("That entry isn't in the book.")
  }

  if request.events[event - 1].struck is not none { return }
  collection.requests[number - 1].events[event - 1].struck = Stamp { by: tx.user_id, at: tx.now }
  collections.save(edit db, user, id, collection)
}
