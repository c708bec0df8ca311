// How the book describes an institution. A form shows the message that follows each `where`.
import unicode
import ./names { reading_of }

pub type InstitutionName = Text
  where not it.is_blank() and it.char_count() <= 150, "Enter a name of up to 150 characters."

pub type Place = Text where it.char_count() <= 150, "Keep the place to 150 characters."
pub type Address = Text where it.char_count() <= 1_000, "Keep the address to 1,000 characters."

pub data Institution { name: InstitutionName, place: Place = "", address: Address = "" }

// Every institution's name, by its id.
pub data Names { by_id: Map<Int, InstitutionName> }

pub fn Names.of(self, id: Int) -> InstitutionName {
  @by_id.get(id) else panic("an institution is never removed")
}

// Finds an institution as the server would, by a name that someone has typed.
pub fn Names.find(self, typed: Str) -> Int? {
  (spelling, reading) = (unicode.name_key(typed), reading_of(typed))
  alike = @by_id.keys().filter(id => reading_of(@of(id)) == reading)
  alike.first_where(id => unicode.name_key(@of(id)) == spelling) else alike.first()
}
