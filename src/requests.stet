// Asking an institution for the items that it holds, and recording what comes of it.
import calls { Seen }
import time
import server/backend { Staff, Tx, User }
import ../share/book { Prose }
import ../share/request { Asking, Event, Outcome, RequestVersion }
import ../share/trail { PositiveCount }
import ./access
import ./collections
import ./dates
import ./record_keeping { is_possible_date }
import ./records { Collection, Request, SavedEvent, Stamp }
import ./request_keeping { is_sound }
import ./request_promises {
  changes_no_figure, changes_only_request, handed_over_on, has_recorded, held_at, is_event_struck,
  is_recorded, may_record, outstanding_at,
}
import ./state { State }

// Returns the request's number.
export mutation make(officer: Staff, edit db: State, edit tx: Tx, id: Int, asking: Asking) -> Int {
  claim db.only_changes_collection(old db, id)
  claim succeeds
    == ((old db).collections.row(id) is some(was)
      and db.institutions.has(asking.institution)
      and is_possible_date(asking.dated, tx.now)
      and asking.count
        <= held_at(was, asking.institution) - outstanding_at(was, asking.institution))
  claim if succeeds {
    (old db).collections.row(id) is some(was)
      and db.collections.row(id) is some(now)
      and now.requests
        == was.requests + [Request { asking, logged: Stamp { by: tx.user_id, at: tx.now } }]
      and changes_no_figure(was, now)
      and result == now.requests.size
  }

  user = User.of_staff(officer)
  var collection = access.collection(db, user, id)
  name = access.institution(db, user, asking.institution).name
  dates.check_possible(asking.dated, tx.now)
  held = collection.trail().account(asking.institution).held
  outstanding = collection.outstanding_at(asking.institution)
  if asking.count > held - outstanding {
    fail calls.invalid(
      "That's more than is left to ask for. {name} holds {held.with_commas()}, with {outstanding.with_commas()} outstanding.",
      field: "count",
    )
  }

  collection.requests.push(Request { asking, logged: Stamp { by: tx.user_id, at: tx.now } })
  collections.save(edit db, user, id, collection)
  collection.requests.size
}

export mutation record_outcome(
  officer: Staff,
  edit db: State,
  edit tx: Tx,
  id: Int,
  seen: Seen<RequestVersion>,
  outcome: Outcome,
  dated: time.Date,
  words: Prose,
) {
  claim if succeeds {
    has_recorded(old db, db, tx, id, seen.value, Event { kind: :outcome(outcome), dated, words })
  }

  record(officer, edit db, tx, id, seen, Event { kind: :outcome(outcome), dated, words })
}

export mutation record_handover(
  officer: Staff,
  edit db: State,
  edit tx: Tx,
  id: Int,
  seen: Seen<RequestVersion>,
  count: PositiveCount,
  dated: time.Date,
  words: Prose,
) {
  claim if succeeds {
    has_recorded(old db, db, tx, id, seen.value, Event { kind: :handover(count), dated, words })
  }

  record(officer, edit db, tx, id, seen, Event { kind: :handover(count), dated, words })
}

fn record(
  officer: Staff,
  edit db: State,
  tx: Tx,
  id: Int,
  seen: Seen<RequestVersion>,
  event: Event,
) {
  spec stamp = Stamp { by: tx.user_id, at: tx.now }
  claim db.only_changes_collection(old db, id)
  claim if succeeds { has_recorded(old db, db, tx, id, seen.value, event) }

  // A valid one is refused only if the collection wouldn't add up with it.
  claim if fails
      and (old db).collections.row(id) is some(was)
      and may_record(was, seen.value, event, tx.now) {
    any now: Collection {
      is_recorded(was, now, seen.value.number, event, stamp) and not now.figures_add_up()
    }
  }

  (user, number) = (User.of_staff(officer), seen.value.number)
  var collection = access.collection(db, user, id)
  var request = access.request_to_change(collection, officer, number)

  // Otherwise two officers could each enter the same handover.
  seen.check_unchanged(RequestVersion { number, revision: request.revision() })
  check_follows(request, event, tx.now)
  request.events.push(SavedEvent { event, logged: Stamp { by: tx.user_id, at: tx.now } })
  prove if is_sound(collection.requests[number - 1]) { is_sound(request) }
  collection.requests[number - 1] = request
  collections.save(edit db, user, id, collection)
}

fn check_follows(request: Request, event: Event, now: Moment) {
  if request.stage() is not :open { fail calls.invalid("That request is no longer open.") }
  dates.check_possible(event.dated, now)
  if event.dated < request.asking.dated {
    fail calls.invalid("That's before the request's date, {request.asking.dated}.", field: "dated")
  }

  outstanding = request.outstanding()
  if event.kind is :handover(count) and count > outstanding {
    fail calls.invalid(
      "That's more than the {outstanding.with_commas()} outstanding.",
      field: "count",
    )
  }
}

// Nothing is edited or restored, so an old screen can't strike out anything but what it showed.
export mutation strike(officer: Staff, edit db: State, edit tx: Tx, id: Int, number: Int) {
  claim db.only_changes_collection(old db, id)
  claim if (old db).collections.row(id) is some(was) and was.figures_add_up() {
    succeeds
      == (was.requests.get(number - 1) is some(it)
        and (it.struck is not none or handed_over_on(it) == 0))
  }

  claim if succeeds {
    (old db).collections.row(id) is some(was)
      and db.collections.row(id) is some(now)
      and changes_only_request(was, now, number)
      and now.requests[number - 1].struck is not none
      and now.requests[number - 1].events == was.requests[number - 1].events
  }

  user = User.of_staff(officer)
  var collection = access.collection(db, user, id)
  request = access.request_to_change(collection, officer, number)
  if request.struck is not none { return }
  if request.handed_over() > 0 {
    fail calls.invalid("That request has a handover that stands. Strike that out first.")
  }

  collection.requests[number - 1].struck = Stamp { by: tx.user_id, at: tx.now }
  collections.save(edit db, user, id, collection)
}

export mutation strike_event(
  officer: Staff,
  edit db: State,
  edit tx: Tx,
  id: Int,
  number: Int,
  event: Int,
) {
  claim db.only_changes_collection(old db, id)
  claim if succeeds {
    (old db).collections.row(id) is some(was)
      and db.collections.row(id) is some(now)
      and is_event_struck(was, now, number, event)
  }

  user = User.of_staff(officer)
  var collection = access.collection(db, user, id)
  request = access.request_to_change(collection, officer, number)
  if not (1 <= event <= request.events.size) {
    fail calls.not_found("That entry isn't in the book.")
  }

  if request.events[event - 1].struck is not none { return }
  collection.requests[number - 1].events[event - 1].struck = Stamp { by: tx.user_id, at: tx.now }
  collections.save(edit db, user, id, collection)
}
