type Gap = Int where 0 <= it <= 4
type Mark = Int where 0 <= it <= 3

const gaps: List<Text> = [" ", "  ", "\u{a0}", "\t\n", " \u{200b} "]
const marks: List<Text> = ["", "\u{200b}", "\u{ad}", "\u{200e}"]

test "capitals, spacing and invisible characters don't change how a name reads" (
  first: Gap,
  second: Gap,
  mark: Mark,
  is_curly: Bool,
) {
  apostrophe = if is_curly { "’" } else { "'" }
  typed = "{marks[mark]} ST.{gaps[first]}mary{apostrophe}s{gaps[second]}Col{marks[mark]}lege "
  expect reading_of(typed) == reading_of("St. Mary's College")
}

test "a letter, an accent or a break between words does" {
  other = each("Musée Dell", "Musee Kell", "MuséeKell", "Musée Kell 2", "Musée Keʼll")
  expect reading_of(other) != reading_of("Musée Kell")
}
