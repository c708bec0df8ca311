// The first draft of a letter of inquiry, or of a request. It's made from the Book alone, which has
// no cultural notes.
import locale
import ../../share/book { Book }
import ../../share/trail { Account, Trail }
import ./wording { in_year, items }

// `to` is none for an institution that's only a hunch.
pub fn draft_letter(book: Book, to: Int?, signed: Str) -> Text {
  opening =
    "Our office is tracing belongings from a collection that we know as “{book.origin.title}”."
  paragraphs: List<Text> = [
    "Dear colleagues,",
    "{opening} {why_we_write(book, to)}",
    "Please tell us how many you hold today, how many you have returned to the tribe, "
      + "and how many went elsewhere, with where and when.",
    closing(signed),
  ]

  paragraphs.join("\n\n")
}

pub fn draft_request(title: Str, count: Int, signed: Str) -> Text {
  paragraphs: List<Text> = [
    "Dear colleagues,",
    "Our records show that you hold belongings from a collection that we know as “{title}”. "
      + "We ask that you return {items(count)} from it to the tribe.",
    "Please tell us whether you agree, and how we can arrange the handover.",
    closing(signed),
  ]

  paragraphs.join("\n\n")
}

fn closing(signed: Str) -> Text {
  "With thanks,\n{signed}\nTribal Historic Preservation Office"
}

// Whether these words are still as they were drafted, for any addressee.
pub fn is_a_draft(text: Str, book: Book, signed: Str) -> Bool {
  text == draft_letter(book, none, signed)
    or book.trail().stops().any(id => text == draft_letter(book, id, signed))
}

fn why_we_write(book: Book, to: Int?) -> Text {
  trail = book.trail()
  if to is some(id) and trail.stops().has(id) {
    return how_they_came(book, trail, id)
      + what_is_known(trail.account(id), book.handovers.any(it => it.institution == id))
  }

  "It had {items(book.origin.count)} when it reached {book.origin.first_institution}, "
    + "and we believe that some may have come to you."
}

fn how_they_came(book: Book, trail: Trail, id: Int) -> Text {
  var arrivals = List<Text>()
  for move in trail.moves {
    if move.transfer.to == id {
      arrivals.push(
        "{items(move.transfer.count)} from {book.names.of(move.from)}{in_year(move.transfer.year)}"
      )
    }
  }

  received = "Our records show that you received"
  if id != book.first { return "{received} {locale.list(arrivals)}." }
  original = "{items(book.origin.count)}{in_year(book.origin.year)}"
  if arrivals.is_empty() { return "{received} {original}." }

  // In one list, the original items would seem to come from the first sender too.
  "{received} the original {original}. After that, you received {locale.list(arrivals)}."
}

fn what_is_known(account: Account, has_handed_over: Bool) -> Text {
  if account.unexplained() == account.received { return "" }
  source = if has_handed_over {
    "Your replies and handovers come to"
  } else {
    "You have told us of"
  }

  " {source} {account.held.with_commas()} held, "
    + "{account.returned.with_commas()} returned and {account.passed.with_commas()} passed on, "
    + "which leaves {items(account.unexplained())} to account for."
}
