// How a collection's requests may change, for rules.stet. As in record_keeping.stet, these don't
// call the code that makes the changes.
import ./record_keeping { is_possible_date }
import ./records { Request, SavedEvent, Stamp }
import ./request_promises { handed_over_on }

// Everything is still there as it was, except for what's added or struck out with this stamp.
pub fn only_adds_or_strikes(stamp: Stamp, was: [Request], now: [Request]) -> Bool {
  was.size <= now.size and every i in 0..now.size {
    if i < was.size {
      was[i] == now[i] or keeps_request(stamp, was[i], now[i])
    } else {
      now[i] == Request { asking: now[i].asking, logged: stamp }
        and is_possible_date(now[i].asking.dated, stamp.at)
    }
  }
}

fn keeps_request(stamp: Stamp, was: Request, now: Request) -> Bool {
  now.asking == was.asking
    and now.logged == was.logged
    and keeps_striking(stamp, was.struck, now.struck)
    and keeps_events(stamp, was.events, now.events)
}

fn keeps_events(stamp: Stamp, was: [SavedEvent], now: [SavedEvent]) -> Bool {
  was.size <= now.size and every i in 0..now.size {
    if i < was.size {
      now[i].event == was[i].event
        and now[i].logged == was[i].logged
        and keeps_striking(stamp, was[i].struck, now[i].struck)
    } else {
      now[i] == SavedEvent { event: now[i].event, logged: stamp }
        and is_possible_date(now[i].event.dated, stamp.at)
    }
  }
}

fn keeps_striking(stamp: Stamp, was: Stamp?, now: Stamp?) -> Bool {
  now == was or (was is none and now == stamp)
}

// Each new request is sound, and none stops being so. At a start, all of them count as new.
pub fn stay_sound(was: [Request], now: [Request]) -> Bool {
  every i in 0..now.size { is_sound(now[i]) or (i < was.size and not is_sound(was[i])) }
}

// Its handovers come to no more than it asks for, or to none if it's struck out, and nothing on it
// is dated before it.
pub fn is_sound(request: Request) -> Bool {
  allowed = if request.struck is none { request.asking.count } else { 0 }
  brought_home(request) <= allowed
    and request.events.all(it => it.event.dated >= request.asking.dated)
}

fn brought_home(request: Request) -> Int {
  claim result == handed_over_on(request)

  request.events.sum(it => if it.struck is none and it.event.kind is :handover(count) {
    count
  } else {
    0
  })
}
