// A collection's part of the correspondence book, as the server sends it to the page. Researchers
// get this too, so nothing private belongs here.
import ./directory { InstitutionName, Names }
import ./reply { Entry, Standing }
import ./trail { PositiveCount, Trail, Year }

pub type Title = Text
  where not it.is_blank() and it.char_count() <= 150, "Enter a title of up to 150 characters."

pub type Prose = Text where it.char_count() <= 5_000, "Keep this to 5,000 characters."

// What the old records say. A form gives an institution by its name, which may be new to the book.
pub data Origin {
  title: Title,
  count: PositiveCount,
  first_institution: InstitutionName,
  year: Year? = none,
  source: Prose = "",
}

// Who did something, by their name, and when.
pub data Signature { name: Text, at: Moment }

pub data LoggedReply { key number: Int, entry: Entry, standing: Standing, logged: Signature }

pub data Book { id: Int, origin: Origin, first: Int, names: Names, replies: List<LoggedReply> }

pub fn Book.trail(self) -> Trail {
  standing = @replies.filter(reply => reply.standing is :stands)
  statements = standing.filter_map(reply => reply.entry.statement(reply.number))
  trail.trace(@origin.count, @first, statements).trail
}
