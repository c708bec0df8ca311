// How the book describes an institution. A form shows the message that follows each `where`.
import unicode
import ./names { reading_of }

pub type InstitutionName = Text
  where not it.is_blank() and it.char_count() <= 150, "Enter a name of up to 150 characters."

pub type Place = Text where it.char_count() <= 150, "Keep the place to 150 characters."
pub type Address = Text where it.char_count() <= 1_000, "Keep the address to 1,000 characters."

pub data Institution { name: InstitutionName, place: Place = "", address: Address = "" }

// Every institution's name, by its id.
pub data Names { by_id: Map<Int, InstitutionName> }

pub fn Names.of(self, id: Int) -> InstitutionName {
  @by_id.get(id) else panic("an institution is never removed")
}

// Making one of these reads every name, so a view keeps it in a live value of its own.
pub type NameIndex { by_spelling: Map<Text, Int> = Map(), by_reading: Map<Text, Int> = Map() }

pub fn NameIndex.new(names: Names) -> NameIndex {
  var index = NameIndex {}
  for id, name in names.by_id {
    index.by_spelling[unicode.name_key(name)] = id
    _ = index.by_reading.get_or_insert(reading_of(name), id)
  }

  index
}

// Finds an institution as the server would, by a name that someone has typed.
pub fn NameIndex.find(self, typed: Str) -> Int? {
  @by_spelling.get(unicode.name_key(typed)) else @by_reading.get(reading_of(typed))
}
