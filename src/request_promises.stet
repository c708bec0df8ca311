// What's promised of requests, in the words of NOTES.md. Only claims use this, and it's never run.
import time
import server/backend { Tx }
import ../share/adding_up { held_by }
import ../share/counting { counted }
import ../share/handovers { Handover }
import ../share/request { Event, RequestVersion }
import ./record_keeping { is_possible_date }
import ./records { Collection, Request, SavedEvent, Stamp }
import ./state { State }

// The handovers that count.
pub spec fn handovers_in(requests: [Request]) -> [Handover] {
  last = requests.last() else return []
  handovers_in(requests[..requests.size - 1]) + handovers_on(last, requests.size)
}

pub spec fn handovers_on(request: Request, number: Int) -> [Handover] {
  institution = request.asking.institution
  request.events.filter_map(it => if it.struck is none and it.event.kind is :handover(count) {
    some(Handover { request: number, institution, dated: it.event.dated, count })
  } else {
    none
  })
}

pub spec fn handed_over_on(request: Request) -> Int {
  request.events.sum(it => if it.struck is none and it.event.kind is :handover(count) {
    count
  } else {
    0
  })
}

pub spec fn is_open(request: Request) -> Bool {
  request.struck is none
    and not request.events.any(
      it => it.struck is none and it.event.kind is :outcome(:declined | :withdrawn)
    )
    and handed_over_on(request) < request.asking.count
}

pub spec fn outstanding_on(request: Request) -> Int {
  if is_open(request) { request.asking.count - handed_over_on(request) } else { 0 }
}

pub spec fn outstanding_at(collection: Collection, institution: Int) -> Int {
  collection.requests.sum(it => if it.asking.institution == institution {
    outstanding_on(it)
  } else {
    0
  })
}

pub spec fn held_at(collection: Collection, institution: Int) -> Int {
  held_by(counted(collection.said()), handovers_in(collection.requests), institution)
}

pub spec fn is_overdue_on(today: time.Date, request: Request) -> Bool {
  is_open(request) and is_long_ago(request.asking.dated, today) and every it in request.events {
    if it.struck is none and it.event.kind is :outcome(:agreed) | :handover(_) {
      is_long_ago(it.event.dated, today)
    }
  }
}

spec fn is_long_ago(day: time.Date, today: time.Date) -> Bool {
  today.day_number() > day.day_number() + 90
}

// ## What the mutations in requests.stet accept and save

pub spec fn changes_only_requests(was: Collection, now: Collection) -> Bool {
  now.record == was.record and now.replies == was.replies
}

// Every figure comes from these.
pub spec fn changes_no_figure(was: Collection, now: Collection) -> Bool {
  changes_only_requests(was, now) and handovers_in(now.requests) == handovers_in(was.requests)
}

pub spec fn changes_only_request(was: Collection, now: Collection, number: Int) -> Bool {
  (some(before), some(after)) =
    (was.requests.get(number - 1), now.requests.get(number - 1)) else return false
  changes_only_requests(was, now)
    and now.requests == was.requests.with_item_at(number - 1, after)
    and after.asking == before.asking
    and after.logged == before.logged
}

// Nothing is wrong with the event itself, whatever the replies say.
pub spec fn may_record(
  collection: Collection,
  seen: RequestVersion,
  event: Event,
  now: Moment,
) -> Bool {
  request = collection.requests.get(seen.number - 1) else return false
  request.revision() == seen.revision
    and is_open(request)
    and is_possible_date(event.dated, now)
    and event.dated >= request.asking.dated
    and (event.kind is not :handover(count) or count <= outstanding_on(request))
}

pub spec fn is_recorded(
  was: Collection,
  now: Collection,
  number: Int,
  event: Event,
  logged: Stamp,
) -> Bool {
  (some(before), some(after)) =
    (was.requests.get(number - 1), now.requests.get(number - 1)) else return false
  changes_only_request(was, now, number)
    and after.struck == before.struck
    and after.events == before.events + [SavedEvent { event, logged }]
}

pub spec fn has_recorded(
  before: State,
  after: State,
  tx: Tx,
  id: Int,
  seen: RequestVersion,
  event: Event,
) -> Bool {
  before.collections.row(id) is some(was)
    and after.collections.row(id) is some(now)
    and may_record(was, seen, event, tx.now)
    and is_recorded(was, now, seen.number, event, Stamp { by: tx.user_id, at: tx.now })
    and (event.kind is :handover(_) or changes_no_figure(was, now))
}

pub spec fn is_event_struck(was: Collection, now: Collection, number: Int, event: Int) -> Bool {
  (some(before), some(after)) =
    (was.requests.get(number - 1), now.requests.get(number - 1)) else return false
  (some(_), some(saved)) =
    (before.events.get(event - 1), after.events.get(event - 1)) else return false
  changes_only_request(was, now, number)
    and after.struck == before.struck
    and after.events == before.events.with_item_at(event - 1, saved)
    and saved.struck is not none
}
