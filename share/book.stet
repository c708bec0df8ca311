// A collection's part of the correspondence book, as the server sends it to the page. Researchers
// get this too, so nothing private belongs here.
import time
import ./adding_up { add_up, is_trail_of }
import ./counting { Said, counted, counted_with_reply, counts_as, is_place_in, with_reply }
import ./directory { InstitutionName, Names }
import ./handovers { Handover }
import ./reply { Entry, Standing }
import ./request { Asking, Event, RequestVersion, Status }
import ./trail { Account, DoesNotAddUp, PositiveCount, Statement, Trail, Year }

pub type Title = Text
  where not it.is_blank() and it.char_count() <= 150, "Enter a title of up to 150 characters."

pub type Prose = Text where it.char_count() <= 5_000, "Keep this to 5,000 characters."

pub type LetterText = Text
  where not it.is_blank() and it.char_count() <= 10_000,
    "Write a letter of up to 10,000 characters."

// What the old records say. A form gives an institution by its name, which may be new to the book.
pub data Origin {
  title: Title,
  count: PositiveCount,
  first_institution: InstitutionName,
  year: Year? = none,
  source: Prose = "",
}

// Who did something, by their name, and when.
pub data Signature { name: Text, at: Moment }

pub data EarlierVersion { entry: Entry, standing: Standing, replaced: Signature }

pub data LoggedReply {
  key number: Int,
  entry: Entry,
  standing: Standing,
  logged: Signature,
  history: List<EarlierVersion>,
  may_change: Bool,
}

// Names a reply as someone saw it. Each change to a reply raises its `revision`.
pub data ReplyVersion { number: Int, revision: Int }

pub fn LoggedReply.version(self) -> ReplyVersion {
  ReplyVersion { number: @number, revision: @history.size }
}

pub data LoggedLetter {
  key number: Int,
  institution: Int,
  dated: time.Date,
  text: Text,
  is_struck: Bool,
  logged: Signature,
  may_change: Bool,
}

pub data LoggedEvent { key number: Int, event: Event, logged: Signature, struck: Signature? }

pub data LoggedRequest {
  key number: Int,
  asking: Asking,
  logged: Signature,
  struck: Signature?,
  events: List<LoggedEvent>,
  status: Status,
  revision: Int,
}

pub fn LoggedRequest.version(self) -> RequestVersion {
  RequestVersion { number: @number, revision: @revision }
}

pub data LoggedRenaming { key number: Int, from: Text, to: Text, made: Signature }

pub data Book {
  id: Int,
  origin: Origin,
  first: Int,
  names: Names,
  letters: List<LoggedLetter>,
  replies: List<LoggedReply>,
  requests: List<LoggedRequest>,
  handovers: List<Handover>,        // those that count
  renamings: List<LoggedRenaming>,  // of the institutions that it mentions, oldest first
}

pub spec fn Book.said(self) -> [Said] {
  @replies.map(it => Said { entry: it.entry, standing: it.standing })
}

// The server claims this of every Book that it sends.
pub spec fn Book.is_numbered(self) -> Bool {
  every i, reply in @replies { reply.number == i + 1 }
}

pub fn Book.statements(self) -> List<Statement> {
  claim if @is_numbered() { result == counted(@said()) }

  var statements = List<Statement>()
  for reply in @replies {
    if reply.standing is :stands and reply.entry.statement(reply.number) is some(statement) {
      statements.push(statement)
    }
  }

  statements
}

pub fn Book.trail(self) -> Trail {
  claim if @is_numbered() {
    is_trail_of(result, @origin.count, @first, counted(@said()), @handovers)
  }

  trail.trace(@origin.count, @first, @statements(), @handovers) catch _ {
    panic("what's saved adds up")
  }
}

// Whether this is what the page should try, to see how it would be with `reply` as reply `number`.
pub spec fn Book.is_trying(self, number: Int, reply: Said, statement: Statement?) -> Bool {
  @is_numbered() and is_place_in(@said(), number) and statement == counts_as(reply, number)
}

// What would be counted if reply `number` said this, or had no figures.
fn Book.statements_with(self, number: Int, statement: read Statement?) -> List<Statement> {
  claim every reply: Said {
    if @is_trying(number, reply, statement) {
      result == counted(with_reply(@said(), number, reply))
    }
  } by {
    counted_with_reply(@said(), number, reply)
  }

  others = @statements()
  var statements = others.filter(it => it.reply < number)
  if statement is some(said) { statements.push(said) }
  statements + others.filter(it => it.reply > number)
}

// The writer's account if this were counted, in place of any reply that has the same number.
pub fn Book.account_with(self, statement: Statement) -> Account {
  statements = @statements_with(statement.reply, statement)
  trail.claimed_account(@origin.count, @first, statements, @handovers, statement.institution)
}

// Why the server would refuse to count this as reply `number`, or none if it would all add up.
pub fn Book.refusal_with(self, number: Int, statement: read Statement?) -> DoesNotAddUp? {
  claim every reply: Said {
    if @is_trying(number, reply, statement) {
      (result is none)
        == add_up(@origin.count, @first, counted(with_reply(@said(), number, reply)), @handovers)
    }
  }

  _ = trail.trace(
    @origin.count,
    @first,
    @statements_with(number, statement),
    @handovers,
  ) catch refusal {
    return refusal
  }

  none
}
