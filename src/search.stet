// Finding a phrase anywhere in the book. This can't reach the cultural notes, so an officer's
// search starts in notes.stet, which passes them in.
import time
import server/backend { User }
import ../share/reply { Standing }
import ../share/request { EventKind }
import ./access
import ./phrases { Excerpt, Phrase }
import ./records { Collection, Letter, Note, Reply, Request, SavedEvent }
import ./state { State }

// Which of a collection's entries it is.
pub type Place =
  | old_record
  | letter(Int)
  | reply(Int)
  | request(Int)
  | event(request: Int, number: Int)
  | note(Int)

pub type Mark = set_aside | struck | request_struck

pub data Hit {
  collection: Int,
  title: Text,
  place: Place,
  institution: Text?,
  event: EventKind?,
  dated: time.Date?,
  mark: Mark?,
  excerpt: Excerpt,
}

// How many entries match, and the first of them.
pub data Found { count: Int = 0, hits: List<Hit> = [] }

const most_listed = 50

export query find(user: User, db: State, typed: Text) -> Found {
  phrase = Phrase(typed)
  var found = Found {}
  for id in access.collection_ids(db, user) { found.look_through(user, db, id, [], phrase) }
  found
}

// An entry that matches. `text` is the part of it that does.
data Match {
  place: Place,
  text: Str,
  added: Moment?,  // An old record has none.
  institution: Int? = none,
  event: EventKind? = none,
  dated: time.Date? = none,
  mark: Mark? = none,
}

// Counts one collection's matches, and lists those that there's room for.
pub fn Found.look_through(
  edit self,
  user: User,
  db: State,
  id: Int,
  notes: [(Int, Note)],
  phrase: Phrase,
) {
  (collection, letters) = (access.collection(db, user, id), access.letters(db, user, id))
  matches = in_order(matches_in(collection, letters, notes, phrase))
  @count += matches.size
  @hits.append(matches[..min(matches.size, most_listed - @hits.size)].map(it => Hit {
    collection: id,
    title: collection.record.title,
    place: it.place,
    institution: it.institution.map(known => access.institution(db, user, known).name),
    event: it.event,
    dated: it.dated,
    mark: it.mark,
    excerpt: phrase.excerpt(it.text) else panic("it matches"),
  }))
}

// The old record, and then the latest added. Of two added at one moment, the higher number is
// later.
fn in_order(take matches: List<Match>) -> List<Match> {
  matches.sort_by(it => (it.added is none, it.added else Moment.epoch()))
  matches.reverse()
  matches
}

fn matches_in(
  collection: Collection,
  letters: [(Int, Letter)],
  notes: [(Int, Note)],
  phrase: Phrase,
) -> List<Match> {
  Collection { record, replies, requests } = collection
  var matches = List<Match>()
  text: Str = if phrase.is_in(record.title) { record.title } else { record.source }
  if phrase.is_in(text) {
    matches.push(Match { place: :old_record, text, added: none })
  }

  for (number, it) in letters {
    if phrase.is_in(it.text) { matches.push(letter_match(number, it)) }
  }

  for i, it in replies {
    if phrase.is_in(it.entry.gist) { matches.push(reply_match(i + 1, it)) }
  }

  for i, request in requests {
    if phrase.is_in(request.asking.text) { matches.push(request_match(i + 1, request)) }
    for j, it in request.events {
      if phrase.is_in(it.event.words) { matches.push(event_match(i + 1, request, j + 1, it)) }
    }
  }

  for (number, it) in notes {
    if phrase.is_in(it.text) {
      matches.push(Match { place: :note(number), text: it.text, added: it.added() })
    }
  }

  matches
}

fn letter_match(number: Int, letter: Letter) -> Match {
  Match {
    place: :letter(number),
    text: letter.text,
    added: letter.logged.at,
    institution: letter.institution,
    dated: letter.dated,
    mark: if letter.is_struck { :struck } else { none },
  }
}

table mark_for(standing: Standing) -> Mark? {
  :stands    => none
  :set_aside => :set_aside
  :struck    => :struck
}

fn reply_match(number: Int, reply: Reply) -> Match {
  Match {
    place: :reply(number),
    text: reply.entry.gist,
    added: reply.logged.at,
    institution: reply.entry.institution,
    dated: reply.entry.dated,
    mark: mark_for(reply.standing),
  }
}

fn request_match(number: Int, request: Request) -> Match {
  Match {
    place: :request(number),
    text: request.asking.text,
    added: request.logged.at,
    institution: request.asking.institution,
    dated: request.asking.dated,
    mark: request.struck.map(_ => Mark.struck),
  }
}

fn event_match(request_number: Int, request: Request, number: Int, saved: SavedEvent) -> Match {
  Match {
    place: :event(request_number, number),
    text: saved.event.words,
    added: saved.logged.at,
    institution: request.asking.institution,
    event: saved.event.kind,
    dated: saved.event.dated,
    mark: if saved.struck is none { request.struck.map(_ => Mark.request_struck) } else { :struck },
  }
}
