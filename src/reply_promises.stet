// What the mutations in replies.stet promise to accept, and to save. Only their claims use this,
// and it's never run.
import server/backend { Tx }
import ../share/adding_up { add_up }
import ../share/counting { Said, counted, is_place_in, with_reply }
import ../share/reply { Entry, ReplyForm, Standing, TransferForm }
import ../share/trail { Transfer }
import ./institutions { can_be_name, is_named, key_of }
import ./record_keeping { has_begun }
import ./records { Collection, Reply, Stamp }
import ./repeats { repeats_another }
import ./state { State }

// The entry says just what the form does, with each name as that institution's id.
pub spec fn is_as_sent(db: State, entry: Entry, form: ReplyForm) -> Bool {
  has_same_figures = match (entry.figures, form.figures) {
    (some(saved), some(sent)) => {
      saved.held == sent.held
        and saved.returned == sent.returned
        and are_as_sent(db, saved.transfers, sent.transfers)
    }
    (none, none) => true
    else => false
  }

  is_named(db, entry.institution, form.from)
    and entry.dated == form.dated
    and entry.gist == form.gist
    and has_same_figures
}

pub spec fn are_as_sent(db: State, saved: [Transfer], sent: [TransferForm]) -> Bool {
  saved.size == sent.size and every i, it in saved {
    is_named(db, it.to, sent[i].to) and it.count == sent[i].count and it.year == sent[i].year
  }
}

// Nothing is wrong with the form itself, whatever the other replies say.
pub spec fn is_well_formed(form: ReplyForm, now: Moment) -> Bool {
  has_begun(form.dated, now) and has_good_names(form)
}

pub spec fn has_good_names(form: ReplyForm) -> Bool {
  can_be_name(form.from) and every it in form.figures?.transfers else [] {
    can_be_name(it.to) and key_of(it.to) != key_of(form.from)
  }
}

// As reply `number`, it would repeat no other, and the collection would add up.
pub spec fn would_fit(collection: Collection, number: Int, reply: Said) -> Bool {
  if not is_place_in(collection.said(), number) { return false }
  replies = with_reply(collection.said(), number, reply)
  not repeats_another(replies, number)
    and add_up(collection.record.count, collection.record.first, counted(replies))
}

// There's nothing to set aside in a reply with no figures.
pub spec fn standing_of_new(form: ReplyForm, is_set_aside: Bool) -> Standing {
  if is_set_aside and form.figures is not none { :set_aside } else { :stands }
}

// The collection has gained this one reply, in this user's name, and is otherwise as it was.
pub spec fn is_logged(
  db: State,
  tx: Tx,
  was: Collection,
  now: Collection,
  form: ReplyForm,
  is_set_aside: Bool,
) -> Bool {
  reply = now.replies.last() else return false
  now.record == was.record
    and now.replies == was.replies + [reply]
    and is_as_sent(db, reply.entry, form)
    and reply.standing == standing_of_new(form, is_set_aside)
    and reply.logged == Stamp { by: tx.user_id, at: tx.now }
    and reply.history.is_empty()
}
