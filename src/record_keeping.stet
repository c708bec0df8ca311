// How the book's rows may change, for rules.stet. These don't call the code that makes the
// changes, so that a slip there is caught here. They do share `find_repeated`, which is proved.
import time
import ../share/reply { Entry }
import ../share/trail { Transfer }
import ./records { Renaming, Reply, SavedInstitution, Stamp, said_in }
import ./repeats { find_repeated, repeats_another }

// What has to be recorded if an institution's row changes in this way.
pub fn renaming_between(was: SavedInstitution?, now: SavedInstitution?, made: Stamp) -> Renaming? {
  (from, to) = (try was?.details.name, try now?.details.name)
  if from == to { none } else { Renaming { from, to, made } }
}

// Every reply is still there, and any that has changed remembers what it was.
pub fn erases_nothing(was: [Reply], now: [Reply]) -> Bool {
  was.size <= now.size and every i in 0..was.size { was[i] == now[i] or remembers(now[i], was[i]) }
}

fn remembers(now: Reply, was: Reply) -> Bool {
  latest = now.history.last() else return false
  now.logged == was.logged
    and now.history[..now.history.size - 1] == was.history
    and latest.entry == was.entry
    and latest.standing == was.standing
}

// Each new reply is in this user's name, and so is each change to an old one.
pub fn is_signed_by(user_id: Str, was: [Reply], now: [Reply]) -> Bool {
  every i in 0..now.size {
    if i >= was.size {
      now[i].logged.by == user_id and now[i].history.is_empty()
    } else {
      was[i] == now[i] or now[i].history.last()?.replaced.by == user_id
    }
  }
}

pub fn changes_only_own(user_id: Str, was: [Reply], now: [Reply]) -> Bool {
  every i in 0..was.size { was[i].logged.by == user_id or now.get(i) == was[i] }
}

// The rest look only at the replies that are new or have changed, which at a start is all of them.

pub fn adds_no_repeat(was: [Reply], now: [Reply]) -> Bool {
  every i in 0..now.size { was.get(i) == now[i] or find_repeated(now, i + 1) is none }
}

pub fn adds_no_self_transfer(was: [Reply], now: [Reply]) -> Bool {
  every i in 0..now.size {
    was.get(i)?.entry == now[i].entry or not passes_to_itself(now[i].entry)
  }
}

spec fn are_sound(replies: [Reply]) -> Bool {
  every i, it in replies {
    not passes_to_itself(it.entry) and not repeats_another(said_in(replies), i + 1)
  }
}

// So no saved reply is a repeat or passes items to its writer, even one that's left alone.
pub proof fn checking_changes_is_enough(was: [Reply], now: [Reply]) {
  require are_sound(was) and adds_no_repeat(was, now) and adds_no_self_transfer(was, now)
  claim are_sound(now)
}

pub fn passes_to_itself(entry: Entry) -> Bool {
  entry.figures is some(figures) and figures.transfers.any(it => it.to == entry.institution)
}

pub fn adds_only_possible_dates(time_now: Moment, was: [Reply], now: [Reply]) -> Bool {
  every i in 0..now.size {
    was.get(i)?.entry.dated == now[i].entry.dated or is_possible_date(now[i].entry.dated, time_now)
  }
}

// It's in 1492 or later, and has begun somewhere. The earliest time zone is 14 hours ahead of UTC.
pub fn is_possible_date(dated: time.Date, now: Moment) -> Bool {
  dated.year >= 1492 and dated <= time.date(now + 14h)
}

pub fn has_begun(year: Int?, now: Moment) -> Bool { is_by(year, time.date(now + 14h).year) }

// A year that's left blank is never too late.
pub fn is_by(year: Int?, latest: Int) -> Bool { year is not some(known) or known <= latest }

// Whether each transfer passes, in the replies that are new or corrected. An older book may have
// any year, so a reply whose standing alone changes is left out.
pub fn all_new_transfers(was: [Reply], now: [Reply], passes: fn(Entry, Transfer) -> Bool) -> Bool {
  every i in 0..now.size {
    entry = now[i].entry
    was.get(i)?.entry == entry or (entry.figures?.transfers else []).all(it => passes(entry, it))
  }
}
