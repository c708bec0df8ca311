// The rules that every change to the book has to keep, by subject. `State.rules` runs each function
// that takes a Tx, and `State.invariants` each that takes Checks. Two subjects are in state.stet
// itself: that the numbers add up, and the cultural notes, which no other file can reach.
//
// A `guard_rule` is checked at every change. A `keeps_rule` is too, and the line after it has it
// proved for every route.
import server/saved_state { Checks, Tx }
import ../share/names { reading_of }
import ./record_keeping {
  adds_only_possible_dates, adds_no_repeat, adds_no_self_transfer, all_new_transfers,
  changes_only_own, erases_nothing, has_begun, is_by, is_possible_date, is_signed_by,
  renaming_between,
}
import ./records { Letter, Reply, Request, Stamp }
import ./request_keeping { only_adds_or_strikes, stay_sound }
import ./roles { officer_rank }
import ./state { State }

pub fn is_by_officer(tx: Tx) -> Bool { tx.role >= officer_rank }

fn stamp_of(tx: Tx) -> Stamp { Stamp { by: tx.user_id, at: tx.now } }

// ## People

pub fn for_people(before: State, after: State, edit tx: Tx) {
  only_own_name = after.names.all_changes(before.names, (id, _, _) => id == tx.user_id)
  kept_own_name =
    tx.keeps_rule("only an officer can set someone else's name", only_own_name or is_by_officer(tx))
  proved require kept_own_name

  // A signature shows just the name, so that has to say who it was.
  tx.guard_rule(
    "nobody is given a name that reads like someone else's",
    after.names.all_new_values(
      before.names,
      name => reading_of(name),
      reading => after.names.all().values().count(name => reading_of(name) == reading) == 1,
    ),
  )

  // The accounts aren't in the State, so this can't go by which rows have changed.
  senders_serve = after.invited_by.all().to_list().all(((id, sender)) => {
    tx.members.get(id)?.invited != true
      or (tx.members.get(sender) is some(it) and it.role >= officer_rank and not it.disabled)
  })

  tx.guard_rule("an open invitation's last sender is still an officer", senders_serve)
}

// ## Institutions and their renamings

pub fn for_institutions(before: State, after: State, edit tx: Tx) {
  State { institutions, renamings, .. } = after
  kept_institutions = tx.keeps_rule(
    "an institution is never removed",
    institutions.all_changes(before.institutions, (_, _, now) => now is not none),
  )
  proved require kept_institutions

  tx.guard_rule(
    "no institution is given a name that reads like another's",
    institutions.all_new_values(
      before.institutions,
      it => reading_of(it.details.name),
      reading => institutions.count_by(it => it.reading, reading) == 1,
    ),
  )

  (next_renaming, stamp) = (before.renamings.size() + 1, stamp_of(tx))
  kept_renamings_recorded = tx.keeps_rule(
    "each renaming is recorded, with who did it and when",
    institutions.all_changes(before.institutions, (id, was, now) => {
      renaming = renaming_between(was, now, stamp) else return true
      renamings.get((id, next_renaming)) == renaming
    }),
  )
  proved require kept_renamings_recorded

  kept_renamings_true = tx.keeps_rule(
    "no record of a renaming is made up, changed or removed",
    renamings.all_changes(before.renamings, ((id, number), was, now) => {
      was is none
        and number == next_renaming
        and now == renaming_between(before.institutions.get(id), institutions.get(id), stamp)
    }),
  )
  proved require kept_renamings_true
}

pub fn institution_invariants(before: State, after: State, edit checks: Checks) {
  State { institutions, collections, letters, .. } = after
  checks.guard_rule(
    "every institution that's mentioned is in the book",
    collections.all_changes(before.collections, (_, _, now) => {
      (now?.institution_ids() else []).all(id => institutions.has(id))
    }) and letters.all_new_values(before.letters, it => it.institution, id => institutions.has(id)),
  )
}

// ## Old records

pub fn for_old_records(before: State, after: State, edit tx: Tx) {
  same_records =
    after.collections.all_changes(before.collections, (_, was, now) => was?.record == now?.record)
  kept_old_records = tx.keeps_rule(
    "only an officer enters, corrects or removes a collection",
    same_records or is_by_officer(tx),
  )
  proved require kept_old_records
}

// ## Replies

// Whether each collection that has changed passes, given its replies as they were and are now.
fn replies_pass(before: State, after: State, passes: fn([Reply], [Reply]) -> Bool) -> Bool {
  after.collections.all_changes(before.collections, (_, was, now) => {
    passes(was?.replies else [], now?.replies else [])
  })
}

pub fn for_replies(before: State, after: State, edit tx: Tx) {
  user_id = tx.user_id
  kept_history = tx.keeps_rule(
    "no reply is erased, nor what it said before",
    replies_pass(before, after, erases_nothing),
  )
  proved require kept_history

  kept_signatures = tx.keeps_rule(
    "nobody logs or changes a reply in someone else's name",
    replies_pass(before, after, (was, now) => is_signed_by(user_id, was, now)),
  )
  proved require kept_signatures

  only_own = replies_pass(before, after, (was, now) => changes_only_own(user_id, was, now))
  kept_own_replies =
    tx.keeps_rule("only an officer changes someone else's reply", only_own or is_by_officer(tx))
  proved require kept_own_replies
}

pub fn reply_invariants(before: State, after: State, edit checks: Checks) {
  kept_no_self_transfer = checks.keeps_rule(
    "no reply passes items to its own writer",
    replies_pass(before, after, adds_no_self_transfer),
  )
  proved require kept_no_self_transfer

  kept_no_repeat = checks.keeps_rule(
    "no reply repeats another, unless one of them is struck out",
    replies_pass(before, after, adds_no_repeat),
  )
  proved require kept_no_repeat
}

// ## Letters

pub fn for_letters(before: State, after: State, edit tx: Tx) {
  kept_letters = tx.keeps_rule(
    "a letter is only ever struck out or restored",
    after.letters.all_changes(before.letters, (_, was, now) => {
      letter = was else return true
      now is some(it) and Letter { ..it, is_struck: letter.is_struck } == letter
    }),
  )
  proved require kept_letters

  only_own = after.letters.all_changes(before.letters, (_, was, now) => {
    now?.logged.by == tx.user_id or (is_by_officer(tx) and was is not none)
  })

  kept_own_letters =
    tx.keeps_rule("a letter is logged by its writer, and changed by them or an officer", only_own)
  proved require kept_own_letters
}

// ## The dates and years on old records, letters and replies

// The two rules about years aren't invariants, since an older book that breaks them has to open.
pub fn for_dates(before: State, after: State, edit tx: Tx) {
  at = tx.now
  kept_dates = tx.keeps_rule(
    "nothing is given a date before 1492, or one that hasn't begun anywhere",
    replies_pass(before, after, (was, now) => adds_only_possible_dates(at, was, now))
      and after.letters.all_new_values(
        before.letters,
        it => it.dated,
        it => is_possible_date(it, at),
      ),
  )
  proved require kept_dates

  kept_years = tx.keeps_rule(
    "nothing is entered or corrected with a year that hasn't begun anywhere",
    after.collections.all_changes(before.collections, (_, was, now) => {
      (was?.record == now?.record or has_begun(now?.record.year, at))
        and all_new_transfers(
          was?.replies else [],
          now?.replies else [],
          (_, it) => has_begun(it.year, at),
        )
    }),
  )
  proved require kept_years

  kept_transfer_years = tx.keeps_rule(
    "no reply is logged or corrected with a transfer in a later year than its own",
    replies_pass(before, after, (was, now) => {
      all_new_transfers(was, now, (entry, it) => is_by(it.year, entry.dated.year))
    }),
  )
  proved require kept_transfer_years
}

// ## Requests, outcomes and handovers

// As `replies_pass`, for each collection's requests.
fn requests_pass(before: State, after: State, passes: fn([Request], [Request]) -> Bool) -> Bool {
  after.collections.all_changes(before.collections, (_, was, now) => {
    passes(was?.requests else [], now?.requests else [])
  })
}

pub fn for_requests(before: State, after: State, edit tx: Tx) {
  same_requests = requests_pass(before, after, (was, now) => was == now)
  kept_to_officers = tx.keeps_rule(
    "only an officer enters or strikes out a request, an outcome or a handover",
    same_requests or is_by_officer(tx),
  )
  proved require kept_to_officers

  stamp = stamp_of(tx)
  kept_on_record = tx.keeps_rule(
    "a request, an outcome or a handover is signed, has a possible date, and is only ever struck out",
    requests_pass(before, after, (was, now) => only_adds_or_strikes(stamp, was, now)),
  )
  proved require kept_on_record
}

pub fn request_invariants(before: State, after: State, edit checks: Checks) {
  kept_sound = checks.keeps_rule(
    "no request has more handed over than it asks for, or anything dated before it",
    requests_pass(before, after, stay_sound),
  )
  proved require kept_sound
}
