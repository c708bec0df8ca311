// The collections that are being traced. An officer enters them, and everyone reads them.
import calls { Edit, Seen }
import time
import server/backend { Now, Staff, Tx, User }
import ../share/book {
  Book, EarlierVersion, LoggedEvent, LoggedLetter, LoggedReply, LoggedRequest, Origin, Signature,
}
import ../share/directory { Names }
import ../share/refusals { why_not }
import ../share/trail { Totals }
import ./access
import ./account
import ./dates
import ./institutions { can_be_name, is_named }
import ./record_keeping { has_begun }
import ./records { Collection, Letter, Record, Reply, Request, SavedEvent, Stamp }
import ./renamings
import ./request_promises { handovers_in, is_overdue_on }
import ./state { State }

pub data Summary { key id: Int, origin: Origin, totals: Totals, overdue_requests: Int }

export query list(user: User, db: State, now: Now) -> List<Summary> {
  claim succeeds and result.map(it => it.id) == db.collections.entries().map(it => it.0)
  claim succeeds and every it in result {
    it.totals.held + it.totals.returned + it.totals.unexplained == it.origin.count
      and db.collections.row(it.id)?.record.count == it.origin.count
      and db.collections.row(it.id) is some(saved)
      and it.overdue_requests == saved.requests.count(asked => is_overdue_on(time.date(now), asked))
  }

  names = institutions.names(user, db)
  access.collection_ids(db, user)
    .map(id => summary_of(id, access.collection(db, user, id), names, time.date(now)))
}

fn summary_of(id: Int, collection: Collection, names: Names, today: time.Date) -> Summary {
  Summary {
    id,
    origin: origin_of(collection.record, names),
    totals: collection.trail().totals(),
    overdue_requests: collection.requests.count(it => it.is_overdue(today)),
  }
}

export query open(user: User, db: State, id: Int) -> Book {
  claim succeeds == db.collections.has(id)

  // The page gets just what the server counts from, so the two work out the same trail.
  claim if succeeds and db.collections.row(id) is some(saved) {
    result.origin.count == saved.record.count
      and result.first == saved.record.first
      and result.said() == saved.said()
      and result.handovers == handovers_in(saved.requests)
      and result.is_numbered()
  }

  claim if succeeds and db.collections.row(id) is some(saved) {
    renamings.are_those_in(db, id, saved, result.renamings)
  }

  collection = access.collection(db, user, id)
  Collection { record, replies, requests } = collection
  names = institutions.names(user, db)
  Book {
    id,
    origin: origin_of(record, names),
    first: record.first,
    names,
    letters: access.letters(db, user, id)
      .map(((number, letter)) => shown_letter(db, user, number, letter)),
    replies: List.filled_by(replies.size, i => shown_reply(db, user, i + 1, replies[i])),
    requests: List.filled_by(requests.size, i => shown_request(db, i + 1, requests[i])),
    handovers: collection.handovers(),
    renamings: renamings.in_collection(user, db, id, collection),
  }
}

fn shown_letter(db: State, user: User, number: Int, letter: Letter) -> LoggedLetter {
  LoggedLetter {
    number,
    institution: letter.institution,
    dated: letter.dated,
    text: letter.text,
    is_struck: letter.is_struck,
    logged: signature(db, letter.logged),
    may_change: access.may_change(user.id, user.role, letter.logged),
  }
}

fn shown_reply(db: State, user: User, number: Int, reply: Reply) -> LoggedReply {
  LoggedReply {
    number,
    entry: reply.entry,
    standing: reply.standing,
    logged: signature(db, reply.logged),
    history: reply.history.map(it => EarlierVersion {
      entry: it.entry,
      standing: it.standing,
      replaced: signature(db, it.replaced),
    }),
    may_change: access.may_change(user.id, user.role, reply.logged),
  }
}

fn shown_request(db: State, number: Int, request: Request) -> LoggedRequest {
  LoggedRequest {
    number,
    asking: request.asking,
    logged: signature(db, request.logged),
    struck: request.struck.map(it => signature(db, it)),
    events: List.filled_by(request.events.size, i => shown_event(db, i + 1, request.events[i])),
    status: request.status(),
    revision: request.revision(),
  }
}

fn shown_event(db: State, number: Int, saved: SavedEvent) -> LoggedEvent {
  LoggedEvent {
    number,
    event: saved.event,
    logged: signature(db, saved.logged),
    struck: saved.struck.map(it => signature(db, it)),
  }
}

pub fn signature(db: State, stamp: Stamp) -> Signature {
  Signature { name: account.name_of(db, stamp.by), at: stamp.at }
}

export mutation add(officer: Staff, edit db: State, edit tx: Tx, origin: Origin) -> Int {
  claim if can_be_name(origin.first_institution) and has_begun(origin.year, tx.now) { succeeds }
  claim if succeeds {
    not (old db).collections.has(result)
      and db.collections.row(result) is some(saved)
      and saved.replies.is_empty()
      and saved.requests.is_empty()
      and is_record_of(db, saved.record, origin)
  }

  db.last_collection += 1
  id = db.last_collection
  if db.collections.has(id) { panic("no id is given out twice") }
  collection = Collection { record: record_from(edit db, origin, tx.now) }
  prove collection.figures_add_up()
  save(edit db, User.of_staff(officer), id, collection)
  id
}

export mutation correct(
  officer: Staff,
  edit db: State,
  edit tx: Tx,
  id: Int,
  change: Edit<Origin>,
) -> Origin {
  claim if succeeds { has_begun(db.collections.row(id)?.record.year, tx.now) }

  user = User.of_staff(officer)
  var collection = access.collection(db, user, id)
  origin = change.over(origin_of(collection.record, institutions.names(user, db)))
  collection.record = record_from(edit db, origin, tx.now)
  save(edit db, user, id, collection)
  origin_of(collection.record, institutions.names(user, db))
}

// This is for a collection that was entered by mistake, so it takes nobody's work with it.
export mutation remove(officer: Staff, edit db: State, id: Int, seen: Seen<Origin>) {
  user = User.of_staff(officer)
  collection = access.collection(db, user, id)
  seen.check_unchanged(origin_of(collection.record, institutions.names(user, db)))
  if not collection.replies.is_empty()
      or not collection.requests.is_empty()
      or db.letters.count_under(id) > 0 {
    fail calls.invalid("This collection has correspondence, so it stays in the book.")
  }

  if db.notes_for(officer).count_under(id) > 0 {
    fail calls.invalid("This collection has cultural notes. Delete those first.")
  }

  db.collections.remove(id)
}

// Saves a collection if it adds up, and otherwise says which reply or handover doesn't. `changed`
// has the numbers of the replies that were just changed.
pub fn save(edit db: State, user: User, id: Int, collection: Collection, changed: [Int] = []) {
  claim succeeds == collection.adds_up()
  claim if succeeds { db.collections.row(id) == collection } else { identical(db, old db) }
  claim db.only_changes_collection(old db, id) and identical(db.institutions, old db.institutions)

  _ = collection.trace() catch refusal {
    fail calls.invalid(why_not(refusal, changed, institutions.names(user, db)))
  }

  db.collections.put(id, collection)
}

spec fn is_record_of(db: State, record: Record, origin: Origin) -> Bool {
  Origin { title, count, first_institution, year, source } = origin
  record == Record { title, count, first: record.first, year, source }
    and is_named(db.institutions, record.first, first_institution)
}

fn origin_of(record: Record, names: Names) -> Origin {
  Record { title, count, first, year, source } = record
  Origin { title, count, first_institution: names.of(first), year, source }
}

fn record_from(edit db: State, origin: Origin, now: Moment) -> Record {
  Origin { title, count, first_institution, year, source } = origin
  dates.check_year(year, now)
  Record {
    title,
    count,
    first: institutions.find_or_add(edit db.institutions, first_institution),
    year,
    source,
  }
}
