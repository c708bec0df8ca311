// The institutions to write to next, with the count that each has yet to explain.
import time
import server/backend { Now, User }
import ../share/directory { Names }
import ../share/reply { Entry }
import ./access
import ./institutions
import ./records { Collection, Letter, Reply }
import ./state { State }

// How long an institution has to answer before it's due another letter.
const days_to_answer = 60

pub type Progress =
  | not_written
  | answered(time.Date)  // It has given figures, but they leave items unexplained.
  | waiting(time.Date)
  | overdue(time.Date)

pub data Lead {
  collection: Int,
  title: Text,
  institution: Int,
  name: Text,
  unexplained: Int,
  progress: Progress,
}

export query in_all(user: User, db: State, now: Now) -> List<Lead> {
  claim succeeds and every id: Int, institution: Int {
    times_listed(result, id, institution) == Int(left_to_explain(db, id, institution) > 0)
  }

  claim succeeds and every lead in result { is_true_of(db, lead) }
  claim succeeds and is_in_order(result)

  names = institutions.names(user, db)
  ids = access.collection_ids(db, user)
  var leads = List<Lead>()
  for done, id in ids {
    invariant every other: Int, institution: Int {
      times_listed(leads, other, institution)
        == Int(ids[..done].has(other) and left_to_explain(db, other, institution) > 0)
    }

    invariant every lead in leads { is_true_of(db, lead) }

    (collection, letters) = (access.collection(db, user, id), access.letters(db, user, id))
    leads.append(leads_of(id, collection, letters, names, time.date(now)))
  }

  in_order(leads)
}

export query in_collection(user: User, db: State, now: Now, id: Int) -> List<Lead> {
  claim succeeds == db.collections.has(id)
  claim if succeeds {
    every institution: Int {
      times_listed(result, id, institution) == Int(left_to_explain(db, id, institution) > 0)
    }
  }

  claim if succeeds {
    every lead in result { lead.collection == id and is_true_of(db, lead) }
  }

  claim if succeeds { is_in_order(result) }

  (collection, letters) = (access.collection(db, user, id), access.letters(db, user, id))
  in_order(leads_of(id, collection, letters, institutions.names(user, db), time.date(now)))
}

spec fn left_to_explain(db: State, id: Int, institution: Int) -> Int {
  db.collections.row(id)?.left_to_explain(institution) else 0
}

spec fn times_listed(leads: [Lead], id: Int, institution: Int) -> Int {
  leads.count(it => it.collection == id and it.institution == institution)
}

// It has the right count, beside the right title and name.
spec fn is_true_of(db: State, lead: Lead) -> Bool {
  lead.unexplained == left_to_explain(db, lead.collection, lead.institution)
    and db.collections.row(lead.collection)?.record.title == lead.title
    and db.institutions.row(lead.institution)?.details.name == lead.name
}

// Those that are due a letter come first, and then those with the most to explain.
spec fn is_in_order(leads: [Lead]) -> Bool {
  every i in 1..leads.size {
    (above, below) = (leads[i - 1], leads[i])
    if above.is_due() == below.is_due() {
      above.unexplained >= below.unexplained
    } else {
      above.is_due()
    }
  }
}

spec fn Lead.is_due(self) -> Bool { @progress is :not_written | :answered(_) | :overdue(_) }

fn in_order(leads: [Lead]) -> List<Lead> {
  claim is_permutation(result, leads) and is_in_order(result)

  leads.sorted_by(lead => (lead.progress is :waiting(_), -lead.unexplained))
}

fn leads_of(
  id: Int,
  collection: Collection,
  letters: [(Int, Letter)],
  names: Names,
  today: time.Date,
) -> List<Lead> {
  claim every other: Int, institution: Int {
    times_listed(result, other, institution)
      == Int(other == id and collection.left_to_explain(institution) > 0)
  }

  claim every lead in result {
    lead.collection == id
      and lead.title == collection.record.title
      and names.by_id.get(lead.institution) == lead.name
      and lead.unexplained == collection.left_to_explain(lead.institution)
  }

  shortfalls = collection.shortfalls()
  contacts = letters.filter_map(((_, letter)) => letter_contact(letter))
    + collection.replies.filter_map(reply => reply_contact(reply))
  var leads = List<Lead>()
  for done, (institution, unexplained) in shortfalls {
    invariant every other: Int, listed: Int {
      times_listed(leads, other, listed)
        == if other == id { shortfalls[..done].count(it => it.0 == listed) } else { 0 }
    }

    leads.push(Lead {
      collection: id,
      title: collection.record.title,
      institution,
      name: names.of(institution),
      unexplained,
      progress: progress_of(contacts.filter(it => it.institution == institution), today),
    })
  }

  leads
}

// A letter or a reply that isn't struck out.
data Contact { institution: Int, dated: time.Date, logged_at: Moment, gave_figures: Bool }

fn letter_contact(letter: Letter) -> Contact? {
  if letter.is_struck { return none }
  Letter { institution, dated, logged, .. } = letter
  Contact { institution, dated, logged_at: logged.at, gave_figures: false }
}

fn reply_contact(reply: Reply) -> Contact? {
  if reply.standing is :struck { return none }
  Entry { institution, dated, figures, .. } = reply.entry
  Contact { institution, dated, logged_at: reply.logged.at, gave_figures: figures is not none }
}

// A reply such as "We're looking into it" starts the wait again, as a new letter does.
fn progress_of(contacts: [Contact], today: time.Date) -> Progress {
  latest = contacts.max_by(it => (it.dated, it.logged_at)) else return :not_written
  if latest.gave_figures { return :answered(latest.dated) }
  days_waited = Int(today.day_number()) - latest.dated.day_number()
  if days_waited > days_to_answer { :overdue(latest.dated) } else { :waiting(latest.dated) }
}
