// Bring home: the items that are held or have been asked for, and where each open request stands.
import fields
import time
import server/backend { Now, User }
import ../share/directory { Names }
import ../share/request { Status }
import ./access
import ./institutions
import ./records { Collection, Request }
import ./state { State }

pub data OpenRequest {
  key number: Int,
  count: Int,
  dated: time.Date,
  status: Status,
  is_overdue: Bool,
}

pub data Holding {
  collection: Int,
  title: Text,
  institution: Int,
  name: Text,
  held: Int,
  outstanding: Int,
  not_asked_for: Int,
  requests: List<OpenRequest>,
}

pub Holding is fields.Fields

export query in_all(user: User, db: State, now: Now) -> List<Holding> {
  names = institutions.names(user, db)
  var holdings = List<Holding>()
  for id in access.collection_ids(db, user) {
    holdings.append(holdings_of(id, access.collection(db, user, id), names, time.date(now)))
  }

  in_order(holdings)
}

export query in_collection(user: User, db: State, now: Now, id: Int) -> List<Holding> {
  collection = access.collection(db, user, id)
  in_order(holdings_of(id, collection, institutions.names(user, db), time.date(now)))
}

fn in_order(holdings: [Holding]) -> List<Holding> {
  holdings.sorted_by(it => (not it.requests.any(request => request.is_overdue), -it.held))
}

fn holdings_of(id: Int, collection: Collection, names: Names, today: time.Date) -> List<Holding> {
  trail = collection.trail()
  asked = collection.requests.map(it => it.asking.institution)
  var holdings = List<Holding>()
  for institution in Set.of(trail.accounts.keys() + asked) {
    (held, outstanding) = (trail.account(institution).held, collection.outstanding_at(institution))
    if held == 0 and outstanding == 0 { continue }
    holdings.push(Holding {
      collection: id,
      title: collection.record.title,
      institution,
      name: names.of(institution),
      held,
      outstanding,
      not_asked_for: max(held - outstanding, 0),
      requests: open_requests(collection.requests, institution, today),
    })
  }

  holdings
}

fn open_requests(requests: [Request], institution: Int, today: time.Date) -> List<OpenRequest> {
  var found = List<OpenRequest>()
  for i, it in requests {
    if it.asking.institution != institution or it.stage() is not :open { continue }
    found.push(OpenRequest {
      number: i + 1,
      count: it.asking.count,
      dated: it.asking.dated,
      status: it.status(),
      is_overdue: it.is_overdue(today),
    })
  }

  found
}
