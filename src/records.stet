// The rows that the server saves. They refer to an institution by its id, so it can be renamed.
import time
import ../share/adding_up { add_up, is_trail_of, left_to_explain }
import ../share/book { LetterText, Prose, Title }
import ../share/counting { Said, counted }
import ../share/directory { Institution, InstitutionName }
import ../share/handovers { Handover }
import ../share/reply { Entry, Standing }
import ../share/request { Asking, Event, Outcome, Stage, Status }
import ../share/trail { PositiveCount, Statement, Trail, Year }
import ./request_promises {
  handed_over_on, handovers_in, handovers_on, is_open, is_overdue_on, outstanding_at,
  outstanding_on,
}

pub data SavedInstitution { details: Institution }

// Who did something, by their user id, and when.
pub data Stamp { by: Text, at: Moment }

pub data Renaming { from: InstitutionName, to: InstitutionName, made: Stamp }

pub data Letter {
  institution: Int,
  dated: time.Date,
  text: LetterText,
  logged: Stamp,
  is_struck: Bool = false,
}

// A reply as it was before someone changed it.
pub data Version { entry: Entry, standing: Standing, replaced: Stamp }

pub data Reply { entry: Entry, standing: Standing, logged: Stamp, history: List<Version> = [] }

pub fn Reply.revise(edit self, entry: Entry, standing: Standing, stamp: Stamp) {
  if entry == @entry and standing == @standing { return }
  @history.push(Version { entry: @entry, standing: @standing, replaced: stamp })
  @entry = entry
  @standing = standing
}

// An outcome or a handover. Its number is its position in its request, counting from 1.
pub data SavedEvent { event: Event, logged: Stamp, struck: Stamp? = none }

pub data Request {
  asking: Asking,
  logged: Stamp,
  struck: Stamp? = none,
  events: List<SavedEvent> = [],
}

fn SavedEvent.handed_over(self) -> PositiveCount? {
  if @struck is none and @event.kind is :handover(count) { count } else { none }
}

fn SavedEvent.says(self, outcome: Outcome) -> Bool {
  @struck is none and @event.kind == :outcome(outcome)
}

pub fn Request.handed_over(self) -> Int {
  claim result == handed_over_on(self)

  @events.sum(it => it.handed_over() else 0)
}

pub fn Request.stage(self) -> Stage {
  claim (result is :open) == is_open(self)

  if @struck is not none { return :struck }
  if @events.any(it => it.says(:declined)) { return :declined }
  if @events.any(it => it.says(:withdrawn)) { return :withdrawn }
  if @handed_over() < @asking.count { :open } else { :handed_over }
}

pub fn Request.outstanding(self) -> Int {
  claim result == outstanding_on(self)

  if @stage() is :open { @asking.count - @handed_over() } else { 0 }
}

pub fn Request.status(self) -> Status {
  Status {
    stage: @stage(),
    handed_over: @handed_over(),
    outstanding: @outstanding(),
    agreed_on: @latest(it => it.says(:agreed)),
    handed_over_on: @latest(it => it.handed_over() is not none),
  }
}

fn Request.latest(self, is_wanted: fn(SavedEvent) -> Bool) -> time.Date? {
  @events.filter(is_wanted).map(it => it.event.dated).max()
}

const days_to_act = 90

pub fn Request.is_overdue(self, today: time.Date) -> Bool {
  claim result == is_overdue_on(today, self)

  Status { stage, agreed_on, handed_over_on, .. } = @status()
  stage is :open and [some(@asking.dated), agreed_on, handed_over_on].all(day => {
    day is not some(since) or Int(today.day_number()) - since.day_number() > days_to_act
  })
}

pub fn Request.revision(self) -> Int { @events.size + @events.count(it => it.struck is not none) }

// Those that count, if this is request `number`. One that's struck out has none.
fn Request.handovers(self, number: Int) -> List<Handover> {
  claim result == handovers_on(self, number)

  institution = @asking.institution
  @events.filter_map(it => Handover {
    request: number,
    institution,
    dated: it.event.dated,
    count: try it.handed_over(),
  })
}

// What the old records say, which is the officer's to change.
pub data Record { title: Title, count: PositiveCount, first: Int, year: Year?, source: Prose }

// The replies and requests are in the collection's own row, so that one rule can test the whole
// trail. Each one's number is its position, counting from 1.
pub data Collection { record: Record, replies: List<Reply> = [], requests: List<Request> = [] }

pub spec fn Collection.said(self) -> [Said] { said_in(@replies) }

pub spec fn said_in(replies: [Reply]) -> [Said] {
  replies.map(it => Said { entry: it.entry, standing: it.standing })
}

pub spec fn Collection.figures_add_up(self) -> Bool {
  add_up(@record.count, @record.first, counted(@said()), handovers_in(@requests))
}

pub spec fn Collection.left_to_explain(self, institution: Int) -> Int {
  left_to_explain(
    @record.count,
    @record.first,
    counted(@said()),
    handovers_in(@requests),
    institution,
  )
}

fn Collection.statements(self) -> List<Statement> {
  claim result == counted(@said())

  var statements = List<Statement>()
  for i, reply in @replies {
    invariant statements == counted(@said()[..i])

    if reply.standing is :stands and reply.entry.statement(i + 1) is some(statement) {
      statements.push(statement)
    }
  }

  statements
}

pub fn Collection.handovers(self) -> List<Handover> {
  claim result == handovers_in(@requests)

  var found = List<Handover>()
  for i, request in @requests { found.append(request.handovers(i + 1)) }
  found
}

// Fails if the replies and handovers that are counted don't add up.
pub fn Collection.trace(self) -> Trail {
  claim succeeds == @figures_add_up()
  claim if succeeds {
    is_trail_of(result, @record.count, @record.first, counted(@said()), handovers_in(@requests))
  }

  trail.trace(@record.count, @record.first, @statements(), @handovers())
}

pub fn Collection.adds_up(self) -> Bool {
  claim result == @figures_add_up()

  _ = @trace() catch _ { return false }
  true
}

// The trail of a collection that has been saved.
pub fn Collection.trail(self) -> Trail {
  claim @figures_add_up()
  claim is_trail_of(result, @record.count, @record.first, counted(@said()), handovers_in(@requests))

  @trace() catch _ { panic("what's saved adds up") }
}

// The institutions that have items to explain, each with how many.
pub fn Collection.shortfalls(self) -> List<(Int, Int)> {
  claim every id: Int {
    result.count(it => it.0 == id) == Int(@left_to_explain(id) > 0)
  }

  claim every it in result { it.1 == @left_to_explain(it.0) }

  @trail().shortfalls()
}

pub fn Collection.outstanding_at(self, institution: Int) -> Int {
  claim result == outstanding_at(self, institution) and result >= 0

  @requests.sum(it => if it.asking.institution == institution { it.outstanding() } else { 0 })
}

// Each institution that's in its old record, its replies or its requests. This leaves out its
// letters, and what a reply said before it was corrected.
pub fn Collection.institution_ids(self) -> List<Int> {
  var ids: List<Int> = [@record.first]
  for reply in @replies {
    ids.push(reply.entry.institution)
    for transfer in reply.entry.figures?.transfers else [] { ids.push(transfer.to) }
  }

  ids + @requests.map(it => it.asking.institution)
}

pub type NoteText = Text
  where not it.is_blank() and it.char_count() <= 20_000, "Write a note of up to 20,000 characters."

// A cultural note, with who last wrote in it. An edit keeps the time when it was first written.
pub data Note { text: NoteText, written: Stamp, first_written: Moment? = none }

pub fn Note.added(self) -> Moment { @first_written else @written.at }
