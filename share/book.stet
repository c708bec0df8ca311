// A collection's part of the correspondence book, as the server sends it to the page. Everyone who
// is signed in gets the same, so nothing private belongs here.
import ./directory { InstitutionName, Names }
import ./trail { PositiveCount, Trail, Year }

pub type Title = Text
  where not it.is_blank() and it.char_count() <= 150, "Enter a title of up to 150 characters."

pub type Prose = Text where it.char_count() <= 5_000, "Keep this to 5,000 characters."

// What the old records say. A form gives an institution by its name, which may be new to the book.
pub data Origin {
  title: Title,
  count: PositiveCount,
  first_institution: InstitutionName,
  year: Year? = none,
  source: Prose = "",
}

pub data Book { id: Int, origin: Origin, first: Int, names: Names }

pub fn Book.trail(self) -> Trail { trail.trace(@origin.count, @first, []).trail }
