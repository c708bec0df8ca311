// Finding a typed phrase in a text. Accents have to match, so this doesn't use text_search, which
// ignores them.
import unicode
import ../share/plain_text { as_written, plain }

pub data Phrase { folded: Text }

pub fn Phrase.new(typed: Str) -> Phrase { Phrase { folded: unicode.trim(folded(typed)) } }

// Pasted text may have a letter and its accent as two characters, where a keyboard gives one.
fn folded(text: Str) -> Text { unicode.fold_full(unicode.nfc(plain(text))) }

// A blank phrase is in nothing.
pub fn Phrase.is_in(self, text: Str) -> Bool {
  not @folded.is_empty() and folded(text).contains(@folded)
}

// A match, and the words around it. An ellipsis shows where the text goes on.
pub data Excerpt { before: Text, matched: Text, after: Text }

// Gives the first match, if there is one.
pub fn Phrase.excerpt(self, text: Str) -> Excerpt? {
  if not @is_in(text) { return none }
  from = try folded(text).find_bytes(@folded)

  composed = unicode.nfc(text)
  (plain_start, plain_end) = unfolded(plain(composed), from, from + @folded.size)
  (start, end) = as_written(composed, plain_start, plain_end)
  Excerpt {
    before: last_words(composed[..start]),
    matched: composed[start..end],
    after: first_words(composed[end..]),
  }
}

// Where the bytes `from..to` of a plain text's folding are in that text. Folding changes some
// letters' sizes, so this counts along both spellings.
fn unfolded(text: Str, from: Int, to: Int) -> (Int, Int) {
  var start = 0, end = 0, folded_end = 0
  for letter in unicode.graphemes(text) {
    if folded_end >= to { break }
    end += letter.size
    folded_end += folded(letter).size
    if folded_end <= from { start = end }
  }

  (start, end)
}

const bytes_around = 80

fn last_words(text: Str) -> Text {
  if text.size <= bytes_around { return text }
  kept = text.last_bytes(bytes_around)
  "…{kept.cut(' ').1 else kept}"
}

fn first_words(text: Str) -> Text {
  if text.size <= bytes_around { return text }
  "{text.first_bytes(bytes_around).cut_last(' ').0}…"
}
