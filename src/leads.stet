// The institutions to write to next, with the count that each has yet to explain.
import time
import server/backend { Now, User }
import ../share/directory { Names }
import ../share/reply { Entry }
import ./access
import ./institutions
import ./records { Collection, Letter, Reply }
import ./state { State }

// How long an institution has to answer before it's due another letter.
const days_to_answer = 60

pub type Progress =
  | not_written
  | answered(time.Date)  // It has given figures, but they leave items unexplained.
  | waiting(time.Date)
  | overdue(time.Date)

pub data Lead {
  collection: Int,
  title: Text,
  institution: Int,
  name: Text,
  unexplained: Int,
  progress: Progress,
}

export query in_all(user: User, db: State, now: Now) -> List<Lead> {
  names = institutions.names(user, db)
  in_order(access.collections(db, user).flat_map(((id, collection)) => {
    leads_of(id, collection, access.letters(db, user, id), names, time.date(now))
  }))
}

export query in_collection(user: User, db: State, now: Now, id: Int) -> List<Lead> {
  (collection, letters) = (access.collection(db, user, id), access.letters(db, user, id))
  in_order(leads_of(id, collection, letters, institutions.names(user, db), time.date(now)))
}

// Those that are due a letter come first, and then those with the most to explain.
fn in_order(leads: [Lead]) -> List<Lead> {
  leads.sorted_by(lead => (lead.progress is :waiting(_), -lead.unexplained))
}

fn leads_of(
  id: Int,
  collection: Collection,
  letters: [(Int, Letter)],
  names: Names,
  today: time.Date,
) -> List<Lead> {
  trail = collection.trail()
  contacts = letters.filter_map(((_, letter)) => letter_contact(letter))
    + collection.replies.filter_map(reply => reply_contact(reply))
  trail.shortfalls().map(((institution, unexplained)) => Lead {
    collection: id,
    title: collection.record.title,
    institution,
    name: names.of(institution),
    unexplained,
    progress: progress_of(contacts.filter(it => it.institution == institution), today),
  })
}

// A letter or a reply that isn't struck out.
data Contact { institution: Int, dated: time.Date, logged_at: Moment, gave_figures: Bool }

fn letter_contact(letter: Letter) -> Contact? {
  if letter.is_struck { return none }
  Letter { institution, dated, logged, .. } = letter
  Contact { institution, dated, logged_at: logged.at, gave_figures: false }
}

fn reply_contact(reply: Reply) -> Contact? {
  if reply.standing is :struck { return none }
  Entry { institution, dated, figures, .. } = reply.entry
  Contact { institution, dated, logged_at: reply.logged.at, gave_figures: figures is not none }
}

// A reply such as "We're looking into it" starts the wait again, as a new letter does.
fn progress_of(contacts: [Contact], today: time.Date) -> Progress {
  latest = contacts.max_by(it => (it.dated, it.logged_at)) else return :not_written
  if latest.gave_figures { return :answered(latest.dated) }
  days_waited = Int(today.day_number()) - latest.dated.day_number()
  if days_waited > days_to_answer { :overdue(latest.dated) } else { :waiting(latest.dated) }
}
