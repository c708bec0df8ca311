// How the book describes an institution. A form shows the message that follows each `where`.

pub type InstitutionName = Text
  where not it.is_blank() and it.char_count() <= 150, "Enter a name of up to 150 characters."

pub type Place = Text where it.char_count() <= 150, "Keep the place to 150 characters."
pub type Address = Text where it.char_count() <= 1_000, "Keep the address to 1,000 characters."

pub data Institution { name: InstitutionName, place: Place = "", address: Address = "" }
