// How a search reads a text, without the typesetting that comes with one that's pasted.

// What a character reads as, if anything. `last` is what was read before it.
fn read_as(c: Char, last: Char?) -> Char? {
  match c {
    '\u{ad}' => none                              // a soft hyphen
    '\u{200b}' | '\u{2060}' | '\u{feff}' => none  // the spaces that have no width
    '‘' | '’' => '\''
    '“' | '”' => '"'
    '\u{2010}' | '\u{2011}' | '\u{2013}' => '-'  // a typeset or no-break hyphen, or an en dash
    _ if c.is_space() => if last == ' ' { none } else { ' ' }
    else => c
  }
}

pub fn plain(text: Str) -> Text {
  var output = "", last: Char? = none
  for written in text.chars {
    c = read_as(written, last) else continue
    output.push_char(c)
    last = c
  }

  output
}

// Where the bytes `from..to` of `plain(text)` are in `text`.
pub fn as_written(text: Str, from: Int, to: Int) -> (Int, Int) {
  var start = 0, end = 0, plain_end = 0, last: Char? = none
  for written in text.chars {
    if plain_end >= to { break }
    end += written.utf8_size()
    if read_as(written, last) is some(c) {
      plain_end += c.utf8_size()
      last = c
    }

    if plain_end <= from { start = end }
  }

  (start, end)
}
