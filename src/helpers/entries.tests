// Writes in the book, and reads it back, by the calls that the page would make. A helper that
// returns an ExportCall leaves it to the scene to send.
import calls { Edit, ExportCall, Seen }
import server/scenarios { TestClient }
import ../../share/book { Origin, ReplyVersion }
import ../../share/directory { Institution }
import ../../share/reply { Standing }
import ../../share/reply_form { FiguresForm, ReplyForm, TransferForm }
import ../../share/request { Asking, Outcome, RequestVersion }
import ../collections
import ../holdings
import ../institutions
import ../letters { LetterForm }
import ../phrases { Excerpt }
import ../replies
import ../requests
import ./calendar { day }

// ## Collections and institutions

pub const harlow = "Harlow Museum"
pub const kell = "Kell College"

// Their ids in a book that starts with Baskets, and names Kell next.
pub const harlow_id = 1
pub const kell_id = 2

pub const baskets = Origin { title: "Baskets", count: 40, first_institution: harlow }

// Enters a collection of 40 items, and returns its id.
pub fn add_baskets(officer: TestClient) -> Int { officer.send(Server.collections.add(baskets)) }

// What's returned, held and unexplained, in the order that a screen's `balance` has them. The list
// and the book each work that out.
pub fn totals(reader: TestClient, id: Int = 1) -> (Int, Int, Int) {
  listed = reader.send(Server.collections.list()).first_where(it => it.id == id) else never
  expect listed.totals == reader.send(Server.collections.open(id)).trail().totals()
  (listed.totals.returned, listed.totals.held, listed.totals.unexplained)
}

pub fn rename(researcher: TestClient, id: Int, was: Str, now: Str) {
  renaming = Edit.of(Institution { name: was }, Institution { name: now })
  _ = researcher.send(Server.institutions.update(id, renaming))
}

// ## Letters and replies

pub fn log_letter(
  researcher: TestClient,
  id: Int,
  to: Str,
  dated: Str,
  text: Str = "Dear colleagues, please check your records.",
) {
  researcher.send(Server.letters.log(id, LetterForm { to, dated: day(dated), text }))
}

pub fn reply_from(
  from: Str,
  held: Int = 0,
  returned: Int = 0,
  passed: [(Text, Int)] = [],
  dated: Str = "2027-02-01",
) -> ReplyForm {
  transfers = passed.map(((to, count)) => TransferForm { to, count })
  figures = FiguresForm { held, returned, transfers }
  ReplyForm { from, dated: day(dated), gist: "They checked their records.", figures }
}

pub fn log_reply(researcher: TestClient, id: Int, reply: ReplyForm) {
  _ = researcher.send(Server.replies.log(id, reply))
}

// Counts a reply in the first collection, sets it aside or strikes it out.
pub fn making(standing: Standing, number: Int, revision: Int = 0) -> ExportCall<()> {
  Server.replies.set_standing(1, Seen.of(ReplyVersion { number, revision }), standing)
}

pub fn correcting(number: Int, was: ReplyForm, now: ReplyForm) -> ExportCall<ReplyForm> {
  Server.replies.correct(1, number, Edit.of(was, now))
}

// ## Requests

pub fn asking_for(
  count: Int,
  from: Int = harlow_id,
  dated: Str = "2026-06-01",
  id: Int = 1,
) -> ExportCall<Int> {
  Server.requests.make(id, Asking {
    institution: from,
    count,
    dated: day(dated),
    text: "Please send them home.",
  })
}

// A request, as a screen that's up to date would name it.
pub fn as_it_is(reader: TestClient, id: Int, number: Int) -> Seen<RequestVersion> {
  Seen.of(reader.send(Server.collections.open(id)).requests[number - 1].version())
}

pub fn hand_over(
  sender: TestClient,
  count: Int,
  dated: Str = "2026-09-01",
  number: Int = 1,
  id: Int = 1,
) {
  sender.send(
    Server.requests.record_handover(id, as_it_is(sender, id, number), count, day(dated), "")
  )
}

pub fn answer(sender: TestClient, outcome: Outcome, dated: Str, number: Int = 1) {
  sender.send(
    Server.requests.record_outcome(1, as_it_is(sender, 1, number), outcome, day(dated), "")
  )
}

// Each row's counts are those held, outstanding and not yet asked for.
pub fn to_bring_home(reader: TestClient) -> List<Text> {
  found = reader.send(Server.holdings.in_all())
  expect reader.send(Server.holdings.in_collection(1)) == found.filter(it => it.collection == 1)
  found.map(it => {
    overdue = if it.requests.any(request => request.is_overdue) { ", overdue" } else { "" }
    "{it.name}: {it.held}, {it.outstanding}, {it.not_asked_for}{overdue}"
  })
}

// ## Searches

// Puts the match in brackets.
pub fn marked(it: Excerpt) -> Text { "{it.before}[{it.matched}]{it.after}" }
