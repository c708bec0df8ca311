// Bring home: the items that are held or have been asked for, and where each open request stands.
import fields
import time
import server/backend { Now, User }
import ../share/directory { Names }
import ../share/request { Status }
import ./access
import ./institutions
import ./records { Collection, Request }
import ./request_promises { held_at, is_open, is_overdue_on, outstanding_at, outstanding_on }
import ./state { State }

pub data OpenRequest {
  key number: Int,
  count: Int,
  dated: time.Date,
  status: Status,
  is_overdue: Bool,
}

pub data Holding {
  collection: Int,
  title: Text,
  institution: Int,
  name: Text,
  held: Int,
  outstanding: Int,
  not_asked_for: Int,
  requests: List<OpenRequest>,
}

pub Holding is fields.Fields

export query in_all(user: User, db: State, now: Now) -> List<Holding> {
  claim succeeds and every id: Int, institution: Int {
    times_listed(result, id, institution) == Int(belongs(db, id, institution))
  }

  claim succeeds and every it in result { is_true_of(db, it, time.date(now)) }
  claim succeeds and is_in_order(result)

  names = institutions.names(user, db)
  ids = access.collection_ids(db, user)
  var holdings = List<Holding>()
  for done, id in ids {
    invariant every other: Int, institution: Int {
      times_listed(holdings, other, institution)
        == Int(ids[..done].has(other) and belongs(db, other, institution))
    }

    invariant every it in holdings { is_true_of(db, it, time.date(now)) }

    holdings.append(holdings_of(id, access.collection(db, user, id), names, time.date(now)))
  }

  in_order(holdings)
}

export query in_collection(user: User, db: State, now: Now, id: Int) -> List<Holding> {
  claim succeeds == db.collections.has(id)
  claim if succeeds {
    every institution: Int {
      times_listed(result, id, institution) == Int(belongs(db, id, institution))
    }
  }

  claim if succeeds {
    every it in result { it.collection == id and is_true_of(db, it, time.date(now)) }
  }

  claim if succeeds { is_in_order(result) }

  collection = access.collection(db, user, id)
  in_order(holdings_of(id, collection, institutions.names(user, db), time.date(now)))
}

spec fn belongs(db: State, id: Int, institution: Int) -> Bool {
  db.collections.row(id) is some(collection) and has_items(collection, institution)
}

spec fn has_items(collection: Collection, institution: Int) -> Bool {
  held_at(collection, institution) > 0 or outstanding_at(collection, institution) > 0
}

spec fn times_listed(holdings: [Holding], id: Int, institution: Int) -> Int {
  holdings.count(it => it.collection == id and it.institution == institution)
}

spec fn is_true_of(db: State, holding: Holding, today: time.Date) -> Bool {
  db.collections.row(holding.collection) is some(collection)
    and describes(holding, collection, today)
    and db.institutions.row(holding.institution)?.details.name == holding.name
}

spec fn describes(holding: Holding, collection: Collection, today: time.Date) -> Bool {
  holding.title == collection.record.title
    and holding.held == held_at(collection, holding.institution)
    and holding.outstanding == outstanding_at(collection, holding.institution)
    and holding.not_asked_for == max(holding.held - holding.outstanding, 0)
    and are_those_open(holding.requests, collection.requests, holding.institution, today)
}

// They're all of the institution's open requests and no others, and each is as it stands.
spec fn are_those_open(
  listed: [OpenRequest],
  requests: [Request],
  institution: Int,
  today: time.Date,
) -> Bool {
  has_all = every i, it in requests {
    if it.asking.institution == institution and is_open(it) {
      listed.any(shown => shown.number == i + 1)
    }
  }

  has_all and every shown in listed {
    requests.get(shown.number - 1) is some(it)
      and it.asking.institution == institution
      and is_open(it)
      and shown.status.outstanding == outstanding_on(it)
      and shown.is_overdue == is_overdue_on(today, it)
  }
}

// Those with an overdue request come first, and then the most held.
spec fn is_in_order(holdings: [Holding]) -> Bool {
  every i in 1..holdings.size {
    (above, below) = (holdings[i - 1], holdings[i])
    if above.has_overdue() == below.has_overdue() {
      above.held >= below.held
    } else {
      above.has_overdue()
    }
  }
}

spec fn Holding.has_overdue(self) -> Bool { @requests.any(it => it.is_overdue) }

fn in_order(holdings: [Holding]) -> List<Holding> {
  claim is_permutation(result, holdings) and is_in_order(result)

  holdings.sorted_by(it => (not it.requests.any(request => request.is_overdue), -it.held))
}

fn holdings_of(id: Int, collection: Collection, names: Names, today: time.Date) -> List<Holding> {
  claim every other: Int, institution: Int {
    times_listed(result, other, institution)
      == Int(other == id and has_items(collection, institution))
  }

  claim every it in result {
    it.collection == id
      and describes(it, collection, today)
      and names.by_id.get(it.institution) == it.name
  }

  trail = collection.trail()
  asked = collection.requests.map(it => it.asking.institution)
  candidates = Set.of(trail.accounts.keys() + asked).keys()
  prove every it: Int {
    if has_items(collection, it) { candidates.has(it) }
  }

  var holdings = List<Holding>()
  for done, institution in candidates {
    invariant every other: Int, listed: Int {
      times_listed(holdings, other, listed)
        == Int(other == id and candidates[..done].has(listed) and has_items(collection, listed))
    }

    (held, outstanding) = (trail.account(institution).held, collection.outstanding_at(institution))
    prove held >= 0 and held == held_at(collection, institution)
    if held == 0 and outstanding == 0 { continue }
    holdings.push(Holding {
      collection: id,
      title: collection.record.title,
      institution,
      name: names.of(institution),
      held,
      outstanding,
      not_asked_for: max(held - outstanding, 0),
      requests: open_requests(collection.requests, institution, today),
    })
  }

  holdings
}

fn open_requests(requests: [Request], institution: Int, today: time.Date) -> List<OpenRequest> {
  claim are_those_open(result, requests, institution, today)

  var found = List<OpenRequest>()
  for i, it in requests {
    invariant are_those_open(found, requests[..i], institution, today)

    if it.asking.institution != institution or it.stage() is not :open { continue }
    found.push(OpenRequest {
      number: i + 1,
      count: it.asking.count,
      dated: it.asking.dated,
      status: it.status(),
      is_overdue: it.is_overdue(today),
    })
  }

  found
}
