// The rows that the server saves. They refer to an institution by its id, so it can be renamed.
import ../share/book { Prose, Title }
import ../share/directory { Institution }
import ../share/reply { Entry, Standing }
import ../share/trail { PositiveCount, Statement, Tracing, Year }

pub data SavedInstitution { details: Institution }

// Who did something, by their user id, and when.
pub data Stamp { by: Text, at: Moment }

pub data Reply { entry: Entry, standing: Standing, logged: Stamp }

// What the old records say, which is the officer's to change.
pub data Record { title: Title, count: PositiveCount, first: Int, year: Year?, source: Prose }

// The replies are in the collection's own row, so that one rule can test the whole trail. A reply's
// number is its position, counting from 1.
pub data Collection { record: Record, replies: List<Reply> = [] }

pub fn Collection.tracing(self) -> Tracing {
  var statements = List<Statement>()
  for i, reply in @replies {
    if reply.standing is :stands and reply.entry.statement(i + 1) is some(statement) {
      statements.push(statement)
    }
  }

  trail.trace(@record.count, @record.first, statements)
}

pub fn Collection.adds_up(self) -> Bool { @tracing().left_over.is_empty() }
