// Finding a typed phrase in a text. Only capitals are ignored, so this doesn't use text_search,
// which ignores accents too.
import unicode

pub data Phrase { folded: Text }

pub fn Phrase.new(typed: Str) -> Phrase { Phrase { folded: folded(unicode.trim(typed)) } }

// Pasted text may have a letter and its accent as two characters, where a keyboard gives one.
fn folded(text: Str) -> Text { unicode.fold_full(unicode.nfc(text)) }

// A blank phrase is in nothing.
pub fn Phrase.is_in(self, text: Str) -> Bool {
  not @folded.is_empty() and folded(text).contains(@folded)
}

// A match, and the words around it. An ellipsis shows where the text goes on.
pub data Excerpt { before: Text, matched: Text, after: Text }

// Gives the first match, if there is one.
pub fn Phrase.excerpt(self, text: Str) -> Excerpt? {
  if not @is_in(text) { return none }
  from = try folded(text).find_bytes(@folded)

  // Folding changes some letters' sizes, so this counts along both spellings.
  composed = unicode.nfc(text)
  var start = 0, end = 0, folded_end = 0
  for letter in unicode.graphemes(composed) {
    if folded_end >= from + @folded.size { break }
    end += letter.size
    folded_end += unicode.fold_full(letter).size
    if folded_end <= from { start = end }
  }

  Excerpt {
    before: last_words(composed[..start]),
    matched: composed[start..end],
    after: first_words(composed[end..]),
  }
}

const bytes_around = 80

fn last_words(text: Str) -> Text {
  if text.size <= bytes_around { return text }
  kept = text.last_bytes(bytes_around)
  "…{kept.cut(' ').1 else kept}"
}

fn first_words(text: Str) -> Text {
  if text.size <= bytes_around { return text }
  "{text.first_bytes(bytes_around).cut_last(' ').0}…"
}
