// Puts the match in brackets.
pub fn marked(it: Excerpt) -> Text { "{it.before}[{it.matched}]{it.after}" }

fn found(typed: Str, text: Str) -> Text? { Phrase(typed).excerpt(text).map(marked) }

test "capitals, and spaces at either end, are ignored" {
  expect found(" CRATES\u{a0}", "Two crates, by courier.") == "Two [crates], by courier."
  expect found("VÖLKERKUNDE", "Our Völkerkunde shelf") == "Our [Völkerkunde] shelf"
  expect found("STRASSE 4", "Große Straße 4, Bremen") == "Große [Straße 4], Bremen"
  expect found("ΜΑΣΚΕΣ", "δύο μασκες") == "δύο [μασκες]"
}

test "accents, punctuation and the order of the words all have to match" {
  typed = each("1904.*", "1904_17", "1904%", "lot  1904", "17 lot", "Volker", "Kell’s", "", "  ")
  expect found(typed, "Kell's Völkerkunde  shelf, lot 1904.17") is none
  expect found(".*", "See 1904.* (all)") == "See 1904[.*] (all)"
}

test "an accent is the same whether or not it's a character of its own" {
  text = each("Völker", "Vo\u{308}lker")
  expect found(each("vö", "VO\u{308}"), text) == "[Vö]lker"
  expect found("vo", text) is none
  expect found("x", "ax\u{323}a") == "a[x\u{323}]a"
}

test "an excerpt has whole words around the first match" {
  text = "{"before ".repeat(30)}Lot 7{" after".repeat(30)} lot 7"
  expect found("lot 7", text) == "…{"before ".repeat(11)}[Lot 7]{" after".repeat(13)}…"
  expect found("7", "{"籠".repeat(50)}7{"籠".repeat(50)}")
    == "…{"籠".repeat(26)}[7]{"籠".repeat(26)}…"
}

// Several of these change their size when they're folded.
const letters: List<Text> = [
  "a",
  "K",
  "\u{212a}",
  "ß",
  "ẞ",
  "s",
  "İ",
  "Ⱥ",
  "ﬁ",
  "Ö",
  "籠",
  " ",
  "\n",
]

fn spell(picks: [u8]) -> Text { picks.map(it => letters[Int(it) % letters.size]).join("") }

test "any part of a text is found, and the excerpt marks it" (
  before: List<u8>,
  inside: List<u8>,
  after: List<u8>,
) {
  typed = "z{spell(inside)}ß"  // With its only z, this is the first match.
  text = spell(before) + typed + spell(after)
  excerpt = Phrase(typed).excerpt(text) else never
  expect folded(excerpt.matched) == folded(typed)
  expect unicode.nfc(text)
    .contains(excerpt.before.trim_prefix("…") + excerpt.matched + excerpt.after.trim_suffix("…"))
}

test "whatever is found contains what was typed" (typed: Text, before: Text, after: Text) {
  (phrase, text) = (Phrase(typed), before + typed + after)
  expect phrase.is_in(text) == (phrase.excerpt(text) is some(it) and phrase.is_in(it.matched))
}
