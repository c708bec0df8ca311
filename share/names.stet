// When two names are the same to someone who reads them.
import unicode

// The same for names that differ only in capitals, spacing, invisible characters or the curl of an
// apostrophe, as names that are pasted or typed on a phone do.
pub fn reading_of(name: Str) -> Text {
  var visible = ""
  for c in unicode.name_key(name).chars {
    if not unicode.is_default_ignorable(c) {
      visible.push_char(if c is '‘' | '’' { '\'' } else { c })
    }
  }

  unicode.words(visible).join(" ")
}
