// A collection's part of the correspondence book, as the server sends it to the page. Researchers
// get this too, so nothing private belongs here.
import time
import ./directory { InstitutionName, Names }
import ./reply { Entry, Standing }
import ./trail { Account, DoesNotAddUp, PositiveCount, Statement, Trail, Year }

pub type Title = Text
  where not it.is_blank() and it.char_count() <= 150, "Enter a title of up to 150 characters."

pub type Prose = Text where it.char_count() <= 5_000, "Keep this to 5,000 characters."

pub type LetterText = Text
  where not it.is_blank() and it.char_count() <= 10_000,
    "Write a letter of up to 10,000 characters."

// What the old records say. A form gives an institution by its name, which may be new to the book.
pub data Origin {
  title: Title,
  count: PositiveCount,
  first_institution: InstitutionName,
  year: Year? = none,
  source: Prose = "",
}

// Who did something, by their name, and when.
pub data Signature { name: Text, at: Moment }

pub data EarlierVersion { entry: Entry, standing: Standing, replaced: Signature }

pub data LoggedReply {
  key number: Int,
  entry: Entry,
  standing: Standing,
  logged: Signature,
  history: List<EarlierVersion>,
  may_change: Bool,
}

// Names a reply as someone saw it. Each change to a reply raises its `revision`.
pub data ReplyVersion { number: Int, revision: Int }

pub fn LoggedReply.version(self) -> ReplyVersion {
  ReplyVersion { number: @number, revision: @history.size }
}

pub data LoggedLetter {
  key number: Int,
  institution: Int,
  dated: time.Date,
  text: Text,
  is_struck: Bool,
  logged: Signature,
  may_change: Bool,
}

pub data Book {
  id: Int,
  origin: Origin,
  first: Int,
  names: Names,
  letters: List<LoggedLetter>,
  replies: List<LoggedReply>,
}

pub fn Book.statements(self) -> List<Statement> {
  standing = @replies.filter(reply => reply.standing is :stands)
  standing.filter_map(reply => reply.entry.statement(reply.number))
}

pub fn Book.trail(self) -> Trail {
  trail.trace(@origin.count, @first, @statements()) catch _ { panic("what's saved adds up") }
}

// What would be counted if reply `number` said this, or had no figures.
fn Book.statements_with(self, number: Int, statement: read Statement?) -> List<Statement> {
  var statements = @statements().filter(it => it.reply != number)
  if statement is some(said) { statements.push(said) }
  statements.sorted_by(it => it.reply)
}

// The writer's account if this were counted, in place of any reply that has the same number.
pub fn Book.account_with(self, statement: Statement) -> Account {
  statements = @statements_with(statement.reply, statement)
  trail.claimed_account(@origin.count, @first, statements, statement.institution)
}

// Why the server would refuse to count this as reply `number`, or none if it would all add up.
pub fn Book.refusal_with(self, number: Int, statement: read Statement?) -> DoesNotAddUp? {
  _ = trail.trace(@origin.count, @first, @statements_with(number, statement)) catch refusal {
    return refusal
  }

  none
}
