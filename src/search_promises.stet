// What's promised of a search, in the words of NOTES.md. Only claims use this, and it's never run.
import ./access { letters_in }
import ./phrases { Phrase }
import ./records { Collection, Letter, Note, Reply, Request, SavedEvent }
import ./search { Found, Place }
import ./state { State }

// Whether that entry is in the book, and its present words have the phrase. `notes` are those of
// the collection's that are being looked through.
pub spec fn has_phrase(
  db: State,
  id: Int,
  notes: [(Int, Note)],
  place: Place,
  phrase: Phrase,
) -> Bool {
  collection = db.collections.row(id) else return false
  match place {
    :letter(number) => db.letters.row((id, number)) is some(it) and phrase.is_in(it.text)
    :note(_) => is_in_note(notes, place, phrase)
    else => row_has_phrase(collection, place, phrase)
  }
}

// The same, for the entries that are saved in the collection's own row.
pub spec fn row_has_phrase(collection: Collection, place: Place, phrase: Phrase) -> Bool {
  Collection { record, replies, requests } = collection
  (place is :old_record and (phrase.is_in(record.title) or phrase.is_in(record.source)))
    or is_in_reply(replies, place, phrase)
    or is_in_request(requests, place, phrase)
}

pub spec fn is_in_reply(replies: [Reply], place: Place, phrase: Phrase) -> Bool {
  place is :reply(number) and replies.get(number - 1) is some(it) and phrase.is_in(it.entry.gist)
}

pub spec fn is_in_request(requests: [Request], place: Place, phrase: Phrase) -> Bool {
  match place {
    :request(number) => requests.get(number - 1) is some(it) and phrase.is_in(it.asking.text)
    :event(number, _) =>
      requests.get(number - 1) is some(it) and is_in_event(number, it.events, place, phrase)
    else => false
  }
}

pub spec fn is_in_event(request: Int, events: [SavedEvent], place: Place, phrase: Phrase) -> Bool {
  place is :event(of, number)
    and of == request
    and events.get(number - 1) is some(it)
    and phrase.is_in(it.event.words)
}

pub spec fn is_in_letter(letters: [(Int, Letter)], place: Place, phrase: Phrase) -> Bool {
  place is :letter(number) and letters.any(it => it.0 == number and phrase.is_in(it.1.text))
}

pub spec fn is_in_note(notes: [(Int, Note)], place: Place, phrase: Phrase) -> Bool {
  place is :note(number) and notes.any(it => it.0 == number and phrase.is_in(it.1.text))
}

// How many of a collection's entries have the phrase, apart from its notes.
pub spec fn matching(db: State, id: Int, phrase: Phrase) -> Int {
  collection = db.collections.row(id) else return 0
  matching_in_row(collection, phrase) + letters_in(db, id).count(it => phrase.is_in(it.1.text))
}

pub spec fn matching_in_row(collection: Collection, phrase: Phrase) -> Int {
  Int(row_has_phrase(collection, :old_record, phrase))
    + collection.replies.count(it => phrase.is_in(it.entry.gist))
    + collection.requests.sum(it => matching_in_request(it, phrase))
}

pub spec fn matching_in_request(request: Request, phrase: Phrase) -> Int {
  Int(phrase.is_in(request.asking.text)) + request.events.count(it => phrase.is_in(it.event.words))
}

pub spec fn times_listed(found: Found, id: Int, place: Place) -> Int {
  found.hits.count(it => it.collection == id and it.place == place)
}
