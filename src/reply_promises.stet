// What the mutations in replies.stet promise to accept, and to save. Only their claims use this,
// and it's never run.
import calls { Edit }
import server/backend { Tx, User }
import ../share/adding_up { add_up }
import ../share/book { ReplyVersion }
import ../share/counting { Said, counted, is_place_in, with_reply }
import ../share/reply { Entry, Standing }
import ../share/reply_form { ReplyForm, TransferForm }
import ../share/trail { Transfer }
import ./institutions { can_be_name, is_named, key_of }
import ./record_keeping { is_by, is_possible_date }
import ./records { Collection, Reply, Stamp, Version }
import ./repeats { repeats_another }
import ./request_promises { handovers_in }
import ./roles { officer_rank }
import ./state { Institutions, State }

// The entry says just what the form does, with each name as that institution's id.
pub spec fn is_as_sent(known: Institutions, entry: Entry, form: ReplyForm) -> Bool {
  has_same_figures = match (entry.figures, form.figures) {
    (some(saved), some(sent)) => {
      saved.held == sent.held
        and saved.returned == sent.returned
        and are_as_sent(known, saved.transfers, sent.transfers)
    }
    (none, none) => true
    else => false
  }

  is_named(known, entry.institution, form.from)
    and entry.dated == form.dated
    and entry.gist == form.gist
    and has_same_figures
}

pub spec fn are_as_sent(known: Institutions, saved: [Transfer], sent: [TransferForm]) -> Bool {
  saved.size == sent.size and every i, it in saved {
    is_named(known, it.to, sent[i].to) and it.count == sent[i].count and it.year == sent[i].year
  }
}

// Nothing is wrong with the form itself, whatever the other replies say.
pub spec fn is_well_formed(form: ReplyForm, now: Moment) -> Bool {
  is_possible_date(form.dated, now) and has_good_years(form) and has_good_names(form)
}

pub spec fn has_good_years(form: ReplyForm) -> Bool {
  every it in form.figures?.transfers else [] { is_by(it.year, form.dated.year) }
}

pub spec fn has_good_names(form: ReplyForm) -> Bool {
  can_be_name(form.from) and every it in form.figures?.transfers else [] {
    can_be_name(it.to) and key_of(it.to) != key_of(form.from)
  }
}

// As reply `number`, it would repeat no other, and the collection would add up.
pub spec fn would_fit(collection: Collection, number: Int, reply: Said) -> Bool {
  if not is_place_in(collection.said(), number) { return false }
  replies = with_reply(collection.said(), number, reply)
  not repeats_another(replies, number)
    and add_up(
      collection.record.count,
      collection.record.first,
      counted(replies),
      handovers_in(collection.requests),
    )
}

// Saved as it was sent, the form wouldn't fit.
pub spec fn is_misfit(
  known: Institutions,
  collection: Collection,
  number: Int,
  form: ReplyForm,
  standing: Standing,
) -> Bool {
  any entry: Entry {
    is_as_sent(known, entry, form) and not would_fit(collection, number, Said { entry, standing })
  }
}

// There's nothing to set aside in a reply with no figures.
pub spec fn standing_of_new(form: ReplyForm, is_set_aside: Bool) -> Standing {
  if is_set_aside and form.figures is not none { :set_aside } else { :stands }
}

// The collection has gained this one reply, in this user's name, and is otherwise as it was.
pub spec fn is_logged(
  db: State,
  tx: Tx,
  was: Collection,
  now: Collection,
  form: ReplyForm,
  is_set_aside: Bool,
) -> Bool {
  reply = now.replies.last() else return false
  now.record == was.record
    and now.requests == was.requests
    and now.replies == was.replies + [reply]
    and is_as_sent(db.institutions, reply.entry, form)
    and reply.standing == standing_of_new(form, is_set_aside)
    and reply.logged == Stamp { by: tx.user_id, at: tx.now }
    and reply.history.is_empty()
}

// ## Correcting a reply

spec fn may_change(collection: Collection, tx: Tx, number: Int) -> Bool {
  1 <= number <= collection.replies.size
    and (collection.replies[number - 1].logged.by == tx.user_id or tx.role >= officer_rank)
}

pub spec fn may_correct(collection: Collection, tx: Tx, number: Int) -> Bool {
  may_change(collection, tx, number) and collection.replies[number - 1].standing is not :struck
}

// What was typed, or none if the reply is no longer as it was when the form began.
pub fn sent_over(db: State, user: User, saved: Reply, change: Edit<ReplyForm>) -> ReplyForm? {
  change.over(ReplyForm.of(saved.entry, institutions.names(user, db))) catch _ { return none }
}

pub spec fn standing_of_corrected(was: Reply, form: ReplyForm) -> Standing {
  if form.figures is none { :stands } else { was.standing }
}

// This one reply says what the form does, and the collection is otherwise as it was.
pub spec fn is_corrected(
  db: State,
  tx: Tx,
  was: Collection,
  now: Collection,
  number: Int,
  form: ReplyForm,
) -> Bool {
  (some(before), some(after)) =
    (was.replies.get(number - 1), now.replies.get(number - 1)) else return false
  now.record == was.record
    and now.requests == was.requests
    and now.replies == was.replies.with_item_at(number - 1, after)
    and is_as_sent(db.institutions, after.entry, form)
    and is_revised(before, after, tx, after.entry, standing_of_corrected(before, form))
}

// If that's a change, it has recorded what it said before, and who changed it.
spec fn is_revised(was: Reply, now: Reply, tx: Tx, entry: Entry, standing: Standing) -> Bool {
  if was.entry == entry and was.standing == standing { return now == was }
  replaced = Stamp { by: tx.user_id, at: tx.now }
  now.entry == entry
    and now.standing == standing
    and now.logged == was.logged
    and now.history
      == was.history + [Version { entry: was.entry, standing: was.standing, replaced }]
}

// ## A step, which gives one or several replies a standing

pub spec fn is_current(collection: Collection, seen: ReplyVersion) -> Bool {
  collection.replies.get(seen.number - 1)?.history.size == seen.revision
}

// Every one of these replies has the standing, and nothing else in the book has changed.
pub spec fn is_step(
  was: State,
  now: State,
  tx: Tx,
  id: Int,
  numbers: [Int],
  standing: Standing,
) -> Bool {
  was.collections.row(id) is some(before)
    and now.collections.row(id) is some(after)
    and has_stepped(before, after, tx, numbers, standing)
    and now.only_changes_collection(was, id)
    and identical(now.institutions, was.institutions)
}

pub spec fn has_stepped(
  was: Collection,
  now: Collection,
  tx: Tx,
  numbers: [Int],
  standing: Standing,
) -> Bool {
  now.record == was.record
    and now.requests == was.requests
    and now.replies.size == was.replies.size
    and every i, it in was.replies {
      if numbers.has(i + 1) {
        is_revised(it, now.replies[i], tx, it.entry, standing)
      } else {
        now.replies[i] == it
      }
    }
}

pub spec fn can_step(collection: Collection, tx: Tx, numbers: [Int], standing: Standing) -> Bool {
  statements = counted(stepped(collection.said(), numbers, standing))
  may_step_all(collection, tx, numbers, standing)
    and add_up(
      collection.record.count,
      collection.record.first,
      statements,
      handovers_in(collection.requests),
    )
}

pub spec fn stepped(was: [Said], numbers: [Int], standing: Standing) -> [Said] {
  range_list(0, was.size)
    .map(i => if numbers.has(i + 1) { Said { ..was[i], standing } } else { was[i] })
}

// The user may change each of them, and none becomes a repeat.
pub spec fn may_step_all(
  collection: Collection,
  tx: Tx,
  numbers: [Int],
  standing: Standing,
) -> Bool {
  (was, now) = (collection.said(), stepped(collection.said(), numbers, standing))
  numbers.all(number => may_step(collection, tx, number, standing))
    and every i in 0..was.size { now[i] == was[i] or not repeats_another(now, i + 1) }
}

pub spec fn may_step(collection: Collection, tx: Tx, number: Int, standing: Standing) -> Bool {
  if not may_change(collection, tx, number) { return false }
  reply = collection.replies[number - 1]
  standing is not :set_aside or reply.standing is :set_aside or reply.entry.figures is not none
}
