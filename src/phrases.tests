import random
import ./helpers/entries { marked }

fn found(typed: Str, text: Str) -> Text? { Phrase(typed).excerpt(text).map(marked) }

test "capitals, and spaces at either end, are ignored" {
  expect found(" CRATES\u{a0}", "Two crates, by courier.") == "Two [crates], by courier."
  expect found("VÖLKERKUNDE", "Our Völkerkunde shelf") == "Our [Völkerkunde] shelf"
  expect found("STRASSE 4", "Große Straße 4, Bremen") == "Große [Straße 4], Bremen"
  expect found("ΜΑΣΚΕΣ", "δύο μασκες") == "δύο [μασκες]"
}

test "extra spaces and a curly apostrophe don't stop a match" {
  expect found(each("lot  1904", "Kell’s"), "Kell's Völkerkunde  shelf, lot 1904.17") is not none
}

test "accents, other punctuation and the order of the words all have to match" {
  typed = each("1904.*", "1904_17", "1904%", "lot1904", "17 lot", "Volker", "Kell`s", "", "  ")
  expect found(typed, "Kell's Völkerkunde  shelf, lot 1904.17") is none
  expect found(".*", "See 1904.* (all)") == "See 1904[.*] (all)"
}

test "an accent is the same whether or not it's a character of its own" {
  text = each("Völker", "Vo\u{308}lker")
  expect found(each("vö", "VO\u{308}"), text) == "[Vö]lker"
  expect found("vo", text) is none
  expect found("x", "ax\u{323}a") == "a[x\u{323}]a"
}

test "an excerpt has whole words around the first match" {
  text = "{"before ".repeat(30)}Lot 7{" after".repeat(30)} lot 7"
  expect found("lot 7", text) == "…{"before ".repeat(11)}[Lot 7]{" after".repeat(13)}…"
  expect found("7", "{"籠".repeat(50)}7{"籠".repeat(50)}")
    == "…{"籠".repeat(26)}[7]{"籠".repeat(26)}…"
}

// Several of these change their size when they're folded.
const letters: List<Text> = [
  "a",
  "K",
  "\u{212a}",
  "ß",
  "ẞ",
  "s",
  "İ",
  "Ⱥ",
  "ﬁ",
  "Ö",
  "籠",
  " ",
  "\n",
]

fn spell(picks: [u8]) -> Text { picks.map(it => letters[Int(it) % letters.size]).join("") }

test "any part of a text is found, and the excerpt marks it" (
  before: List<u8>,
  inside: List<u8>,
  after: List<u8>,
) {
  typed = "z{spell(inside)}ß"  // With its only z, this is the first match.
  text = spell(before) + typed + spell(after)
  excerpt = Phrase(typed).excerpt(text) else never
  expect folded(excerpt.matched) == folded(typed)
  expect unicode.nfc(text)
    .contains(excerpt.before.trim_prefix("…") + excerpt.matched + excerpt.after.trim_suffix("…"))
}

test "whatever is found contains what was typed" (typed: Text, before: Text, after: Text) {
  (phrase, text) = (Phrase(typed), before + typed + after)
  expect phrase.is_in(text) == (phrase.excerpt(text) is some(it) and phrase.is_in(it.matched))
}

// ## However it's written

// What a reader sees. Each can be written in any of its `spellings`, and in no other's.
type Sign = a | o | o_umlaut | space | apostrophe | quote | hyphen | em_dash | full_stop

table spellings(sign: Sign) -> List<Text> {
  :a          => ["a", "A"]
  :o          => ["o", "O"]
  :o_umlaut   => ["ö", "O\u{308}", "o\u{ad}\u{308}"]
  :space      => [" ", "  ", "\n", "\r\n", "\t", "\u{a0}", "\u{202f}", "\u{2028}", "\u{3000}"]
  :apostrophe => ["'", "‘", "’"]
  :quote      => ["\"", "“", "”"]
  :hyphen     => ["-", "–", "\u{2010}", "\u{2011}"]
  :em_dash    => ["—"]
  :full_stop  => ["."]
}

const unseen: List<Text> = ["", "", "", "", "\u{ad}", "\u{200b}", "\u{2060}", "\u{feff}"]

// Writes each sign in some way, and gives the text with where each sign is in it.
fn write_out(signs: [Sign], edit rng: random.Rng) -> (Text, List<(Int, Int)>) {
  var text = copy unseen[rng.below(unseen.size)], spans = List<(Int, Int)>()
  for sign in signs {
    (start, ways) = (text.size, spellings(sign))
    text.add(ways[rng.below(ways.size)])
    spans.push((start, text.size))
    text.add(unseen[rng.below(unseen.size)])
  }

  (text, spans)
}

// The positions of the signs that a reader tells apart, so just the first space of a run.
fn distinct(signs: [Sign]) -> List<Int> {
  List
    .filled_by(signs.size, i => i)
    .filter(i => i == 0 or signs[i] is not :space or signs[i - 1] is not :space)
}

// The first and last sign of the first place where a reader would find the phrase.
fn first_reading(phrase: [Sign], text: [Sign]) -> (Int, Int)? {
  (first, last) =
    (try phrase.find_where(it => it != :space), try phrase.find_last_where(it => it != :space))
  (wanted, kept) = (distinct(phrase[first..=last]).map(i => phrase[first + i]), distinct(text))
  for i in 0..=kept.size - wanted.size {
    if kept[i..i + wanted.size].map(at => text[at]) == wanted {
      return (kept[i], kept[i + wanted.size - 1])
    }
  }

  none
}

test "a phrase is found just where it's read, however either is written, and shown as written" (
  before: List<Sign>,
  phrase: List<Sign>,
  after: List<Sign>,
  seed: u32,
) {
  var rng = random.new(Int(seed))
  for (sought, signs) in [
    (phrase, before + phrase + after),
    (phrase[..min(phrase.size, 2)].list(), before + after),
  ] {
    (typed, (text, spans)) = (write_out(sought, edit rng).0, write_out(signs, edit rng))
    expected = first_reading(sought, signs)
      .map(((first, last)) => unicode.nfc(text[spans[first].0..spans[last].1]))
    expect Phrase(typed).is_in(text) == (expected is not none)
    expect Phrase(typed).excerpt(text)?.matched == expected
  }
}
