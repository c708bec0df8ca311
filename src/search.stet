// Finding a phrase anywhere in the book. This can't reach the cultural notes, so an officer's
// search starts in notes.stet, which passes them in.
import time
import server/backend { User }
import ../share/reply { Standing }
import ../share/request { EventKind }
import ./access { is_by_number }
import ./phrases { Excerpt, Phrase }
import ./records { Collection, Letter, Note, Record, Reply, Request }
import ./search_promises {
  has_phrase, is_in_event, is_in_letter, is_in_note, is_in_reply, is_in_request, matching,
  matching_in_request, matching_in_row, row_has_phrase, times_listed,
}
import ./state { State }

// Which of a collection's entries it is.
pub type Place =
  | old_record
  | letter(Int)
  | reply(Int)
  | request(Int)
  | event(request: Int, number: Int)
  | note(Int)

pub type Mark = set_aside | struck | request_struck

pub data Hit {
  collection: Int,
  title: Text,
  place: Place,
  institution: Text?,
  event: EventKind?,
  dated: time.Date?,
  mark: Mark?,
  excerpt: Excerpt,
}

// How many entries match, and the first of them.
pub data Found { count: Int = 0, hits: List<Hit> = [] }

const most_listed = 50

export query find(user: User, db: State, typed: Text) -> Found {
  claim succeeds
    and result.count == db.collections.entries().sum(it => matching(db, it.0, Phrase(typed)))
  claim succeeds and result.hits.size == min(result.count, 50)
  claim succeeds
    and every it in result.hits { has_phrase(db, it.collection, [], it.place, Phrase(typed)) }
  claim succeeds and every id: Int, place: Place { times_listed(result, id, place) <= 1 }
  claim succeeds and every id: Int, place: Place {
    if result.count <= 50 and has_phrase(db, id, [], place, Phrase(typed)) {
      times_listed(result, id, place) == 1
    }
  }

  (phrase, ids) = (Phrase(typed), access.collection_ids(db, user))
  var found = Found {}
  for done, id in ids {
    invariant found.count == ids[..done].sum(it => matching(db, it, phrase))
    invariant found.hits.size == min(found.count, 50)
    invariant every other: Int, place: Place {
      due = Int(ids[..done].has(other) and has_phrase(db, other, [], place, phrase))
      times_listed(found, other, place) <= due
        and (found.count > 50 or times_listed(found, other, place) == due)
    }

    found.look_through(user, db, id, [], phrase)
  }

  found
}

// An entry that matches. `text` is the part of it that does.
data Match {
  place: Place,
  text: Str,
  added: Moment?,  // An old record has none.
  institution: Int? = none,
  event: EventKind? = none,
  dated: time.Date? = none,
  mark: Mark? = none,
}

// Counts one collection's matches, and lists those that there's room for.
pub fn Found.look_through(
  edit self,
  user: User,
  db: State,
  id: Int,
  notes: [(Int, Note)],
  phrase: Phrase,
) {
  proved require @hits.size == min(@count, 50)
  proved require is_by_number(notes)
  claim succeeds == db.collections.has(id)
  claim if succeeds {
    @count == old @count + matching(db, id, phrase) + notes.count(it => phrase.is_in(it.1.text))
      and @hits.size == min(@count, 50)
  }

  claim if succeeds {
    every other: Int, place: Place {
      added = times_listed(self, other, place) - times_listed(old self, other, place)
      due = Int(other == id and has_phrase(db, id, notes, place, phrase))
      added <= due and (@count > 50 or added == due)
    }
  }

  (collection, letters) = (access.collection(db, user, id), access.letters(db, user, id))
  matches = in_order(matches_in(collection, letters, notes, phrase))
  prove every place: Place {
    is_in_letter(letters, place, phrase)
      == (place is :letter(_) and has_phrase(db, id, notes, place, phrase))
  }

  prove every place: Place {
    times_in(matches, place) == Int(has_phrase(db, id, notes, place, phrase))
  }

  listed = min(matches.size, most_listed - @hits.size)
  prove every place: Place {
    times_in(matches[..listed], place) <= times_in(matches, place)
  }

  @count += matches.size
  @hits.append(hits_for(user, db, id, collection.record.title, matches[..listed], phrase))
}

fn hits_for(
  user: User,
  db: State,
  id: Int,
  title: Str,
  matches: [Match],
  phrase: Phrase,
) -> List<Hit> {
  claim result.size == matches.size
  claim every other: Int, place: Place {
    result.count(it => it.collection == other and it.place == place)
      == (if other == id { times_in(matches, place) } else { 0 })
  }

  matches.map(it => Hit {
    collection: id,
    title,
    place: it.place,
    institution: it.institution.map(known => name_of(db, user, known)),
    event: it.event,
    dated: it.dated,
    mark: it.mark,
    excerpt: phrase.excerpt(it.text) else panic("it matches"),
  })
}

fn name_of(db: State, user: User, institution: Int) -> Text {
  access.institution(db, user, institution).name catch _ {
    panic("an institution is never removed")
  }
}

// The old record, and then the latest added. Of two added at one moment, the higher number is
// later.
fn in_order(take matches: List<Match>) -> List<Match> {
  claim is_permutation(result, old matches)

  matches.sort_by(it => (it.added is none, it.added else Moment.epoch()))
  matches.reverse()
  matches
}

fn matches_in(
  collection: Collection,
  letters: [(Int, Letter)],
  notes: [(Int, Note)],
  phrase: Phrase,
) -> List<Match> {
  proved require is_by_number(letters) and is_by_number(notes)
  claim result.size
    == matching_in_row(collection, phrase)
      + letters.count(it => phrase.is_in(it.1.text))
      + notes.count(it => phrase.is_in(it.1.text))
  claim every place: Place {
    times_in(result, place) == Int(
      row_has_phrase(collection, place, phrase)
        or is_in_letter(letters, place, phrase)
        or is_in_note(notes, place, phrase)
    )
  }

  in_record(collection.record, phrase)
    + in_letters(letters, phrase)
    + in_replies(collection.replies, phrase)
    + in_requests(collection.requests, phrase)
    + in_notes(notes, phrase)
}

fn in_record(record: Record, phrase: Phrase) -> List<Match> {
  text: Str = if phrase.is_in(record.title) { record.title } else { record.source }
  if phrase.is_in(text) { [Match { place: :old_record, text, added: none }] } else { [] }
}

fn in_letters(letters: [(Int, Letter)], phrase: Phrase) -> List<Match> {
  proved require is_by_number(letters)
  claim result.size == letters.count(it => phrase.is_in(it.1.text))
  claim every place: Place {
    times_in(result, place) == Int(is_in_letter(letters, place, phrase))
  }

  var matches = List<Match>()
  for done, (number, it) in letters {
    invariant every place: Place {
      times_in(matches, place) == Int(is_in_letter(letters[..done], place, phrase))
    }

    if not phrase.is_in(it.text) { continue }
    matches.push(Match {
      place: :letter(number),
      text: it.text,
      added: it.logged.at,
      institution: it.institution,
      dated: it.dated,
      mark: if it.is_struck { :struck } else { none },
    })
  }

  matches
}

table mark_for(standing: Standing) -> Mark? {
  :stands    => none
  :set_aside => :set_aside
  :struck    => :struck
}

fn in_replies(replies: [Reply], phrase: Phrase) -> List<Match> {
  claim result.size == replies.count(it => phrase.is_in(it.entry.gist))
  claim every place: Place {
    times_in(result, place) == Int(is_in_reply(replies, place, phrase))
  }

  var matches = List<Match>()
  for i, it in replies {
    invariant every place: Place {
      times_in(matches, place) == Int(is_in_reply(replies[..i], place, phrase))
    }

    if not phrase.is_in(it.entry.gist) { continue }
    matches.push(Match {
      place: :reply(i + 1),
      text: it.entry.gist,
      added: it.logged.at,
      institution: it.entry.institution,
      dated: it.entry.dated,
      mark: mark_for(it.standing),
    })
  }

  matches
}

fn in_requests(requests: [Request], phrase: Phrase) -> List<Match> {
  claim result.size == requests.sum(it => matching_in_request(it, phrase))
  claim every place: Place {
    times_in(result, place) == Int(is_in_request(requests, place, phrase))
  }

  var matches = List<Match>()
  for i, it in requests {
    invariant every place: Place {
      times_in(matches, place) == Int(is_in_request(requests[..i], place, phrase))
    }

    if phrase.is_in(it.asking.text) {
      matches.push(Match {
        place: :request(i + 1),
        text: it.asking.text,
        added: it.logged.at,
        institution: it.asking.institution,
        dated: it.asking.dated,
        mark: it.struck.map(_ => Mark.struck),
      })
    }

    matches.append(in_events(i + 1, it, phrase))
  }

  matches
}

// The outcomes and handovers of request `number`.
fn in_events(number: Int, request: Request, phrase: Phrase) -> List<Match> {
  claim result.size == request.events.count(it => phrase.is_in(it.event.words))
  claim every place: Place {
    times_in(result, place) == Int(is_in_event(number, request.events, place, phrase))
  }

  var matches = List<Match>()
  for i, it in request.events {
    invariant every place: Place {
      times_in(matches, place) == Int(is_in_event(number, request.events[..i], place, phrase))
    }

    if not phrase.is_in(it.event.words) { continue }
    matches.push(Match {
      place: :event(number, i + 1),
      text: it.event.words,
      added: it.logged.at,
      institution: request.asking.institution,
      event: it.event.kind,
      dated: it.event.dated,
      mark: if it.struck is none { request.struck.map(_ => Mark.request_struck) } else { :struck },
    })
  }

  matches
}

fn in_notes(notes: [(Int, Note)], phrase: Phrase) -> List<Match> {
  proved require is_by_number(notes)
  claim result.size == notes.count(it => phrase.is_in(it.1.text))
  claim every place: Place {
    times_in(result, place) == Int(is_in_note(notes, place, phrase))
  }

  var matches = List<Match>()
  for done, (number, it) in notes {
    invariant every place: Place {
      times_in(matches, place) == Int(is_in_note(notes[..done], place, phrase))
    }

    if phrase.is_in(it.text) {
      matches.push(Match { place: :note(number), text: it.text, added: it.added() })
    }
  }

  matches
}

spec fn times_in(matches: [Match], place: Place) -> Int { matches.count(it => it.place == place) }
