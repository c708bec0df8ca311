// Logging what an institution has replied, and putting mistakes right.
import calls { Edit, Seen }
import server/backend { Tx, User }
import ../share/book { ReplyVersion }
import ../share/counting { Said, is_place_in, with_reply }
import ../share/refusals { self_transfer_refusal }
import ../share/reply { Entry, Standing }
import ../share/reply_form { ReplyForm }
import ../share/trail { Figures, Transfer }
import ./access
import ./collections
import ./dates
import ./institutions { is_named }
import ./record_keeping { erases_nothing, is_possible_date, is_signed_by, passes_to_itself }
import ./records { Collection, Reply, Stamp }
import ./repeats { find_repeated, repeats_another }
import ./reply_promises {
  are_as_sent, can_step, has_good_names, has_good_years, has_stepped, is_as_sent, is_corrected,
  is_current, is_logged, is_misfit, is_step, is_well_formed, may_correct, may_step, may_step_all,
  sent_over, standing_of_corrected, standing_of_new, stepped, would_fit,
}
import ./state { Institutions, State, only_gains }

// Returns the reply's number. One that's set aside needn't add up.
export mutation log(
  user: User,
  edit db: State,
  edit tx: Tx,
  id: Int,
  reply: ReplyForm,
  is_set_aside: Bool = false,
) -> Int {
  claim db.only_changes_collection(old db, id)
  claim if succeeds {
    (old db).collections.row(id) is some(was)
      and db.collections.row(id) is some(now)
      and is_logged(db, tx, was, now, reply, is_set_aside)
      and result == now.replies.size
  }

  // A well-formed reply is refused only if it's a repeat or doesn't add up.
  claim if fails and (old db).collections.row(id) is some(was) and is_well_formed(reply, tx.now) {
    is_misfit(
      db.institutions,
      was,
      was.replies.size + 1,
      reply,
      standing_of_new(reply, is_set_aside),
    )
  }

  var collection = access.collection(db, user, id)
  dates.check_reply(reply, tx.now)
  collection.replies.push(Reply {
    entry: entry_from(edit db.institutions, reply),
    standing: if is_set_aside and reply.figures is not none { :set_aside } else { :stands },
    logged: Stamp { by: tx.user_id, at: tx.now },
  })

  number = collection.replies.size
  prove (old db).collections.row(id) is some(was)
    and collection.said() == with_reply(was.said(), number, collection.said()[number - 1])
  check_not_repeated(collection, number)
  collections.save(edit db, user, id, collection, changed: [number])
  number
}

export mutation correct(
  user: User,
  edit db: State,
  edit tx: Tx,
  id: Int,
  number: Int,
  change: Edit<ReplyForm>,
) -> ReplyForm {
  claim db.only_changes_collection(old db, id)
  claim if succeeds {
    (old db).collections.row(id) is some(was)
      and db.collections.row(id) is some(now)
      and may_correct(was, tx, number)
      and sent_over(old db, user, was.replies[number - 1], change) is some(form)
      and is_corrected(db, tx, was, now, number, form)
      and is_possible_date(form.dated, tx.now)
      and has_good_years(form)
  }

  // From a screen that's up to date, it's refused only for the reasons that a new reply would be.
  claim if fails
      and (old db).collections.row(id) is some(was)
      and may_correct(was, tx, number)
      and sent_over(old db, user, was.replies[number - 1], change) is some(form)
      and is_well_formed(form, tx.now) {
    is_misfit(
      db.institutions,
      was,
      number,
      form,
      standing_of_corrected(was.replies[number - 1], form),
    )
  }

  var collection = access.collection(db, user, id)
  saved = access.reply_to_change(collection, tx, number)
  if saved.standing is :struck {
    fail calls.invalid("That reply is struck out. Restore it first.")
  }

  form = change.over(ReplyForm.of(saved.entry, institutions.names(user, db)))
  prove sent_over(db, user, saved, change) == form
  dates.check_reply(form, tx.now)
  entry = entry_from(edit db.institutions, form)
  standing: Standing = if entry.figures is none { :stands } else { saved.standing }
  prove standing == standing_of_corrected(saved, form) and is_as_sent(db.institutions, entry, form)
  prove (old db).collections.row(id) == collection and is_place_in(collection.said(), number)
  prove would_fit(collection, number, Said { entry, standing })
    or is_misfit(db.institutions, collection, number, form, standing)
  revise(edit collection, tx, number, entry, standing)
  collections.save(edit db, user, id, collection, changed: [number])
  ReplyForm.of(entry, institutions.names(user, db))
}

export mutation set_standing(
  user: User,
  edit db: State,
  edit tx: Tx,
  id: Int,
  seen: Seen<ReplyVersion>,
  standing: Standing,
) {
  claim if succeeds {
    is_step(old db, db, tx, id, [seen.value.number], standing)
  } else {
    identical(db, old db)
  }

  claim succeeds
    == ((old db).collections.row(id) is some(was)
      and is_current(was, seen.value)
      and can_step(was, tx, [seen.value.number], standing))

  collection = access.collection(db, user, id)
  seen.check_unchanged(version_to_change(collection, tx, seen.value.number))
  save_standings(edit db, user, tx, id, collection, [seen.value.number], standing)
}

// Changes all of them or none. A loan and its return may only add up together.
export mutation set_standings(
  user: User,
  edit db: State,
  edit tx: Tx,
  id: Int,
  seen: Seen<List<ReplyVersion>>,
  standing: Standing,
) {
  claim if succeeds {
    is_step(old db, db, tx, id, seen.value.map(it => it.number), standing)
  } else {
    identical(db, old db)
  }

  claim succeeds
    == ((old db).collections.row(id) is some(was)
      and seen.value.all(it => is_current(was, it))
      and can_step(was, tx, seen.value.map(it => it.number), standing))

  (collection, numbers) = (access.collection(db, user, id), seen.value.map(it => it.number))
  seen.check_unchanged(numbers.map(number => version_to_change(collection, tx, number)))
  save_standings(edit db, user, tx, id, collection, numbers, standing)
}

fn version_to_change(collection: Collection, tx: Tx, number: Int) -> ReplyVersion {
  ReplyVersion { number, revision: access.reply_to_change(collection, tx, number).history.size }
}

fn save_standings(
  edit db: State,
  user: User,
  tx: Tx,
  id: Int,
  take collection: Collection,
  numbers: [Int],
  standing: Standing,
) {
  proved require db.collections.row(id) == collection
  claim if succeeds {
    is_step(old db, db, tx, id, numbers, standing)
  } else {
    identical(db, old db)
  }

  claim succeeds == can_step(old collection, tx, numbers, standing)

  set_each(edit collection, tx, numbers, standing)
  collections.save(edit db, user, id, collection, changed: numbers)
}

fn set_each(edit collection: Collection, tx: Tx, numbers: [Int], standing: Standing) {
  claim succeeds == may_step_all(old collection, tx, numbers, standing)
  claim if succeeds {
    has_stepped(old collection, collection, tx, numbers, standing)
      and collection.said() == stepped((old collection).said(), numbers, standing)
  }

  for done, number in numbers {
    invariant has_stepped(old collection, collection, tx, numbers[..done], standing)
    invariant every earlier in numbers[..done] { may_step(old collection, tx, earlier, standing) }
    invariant every i, was in old collection.replies {
      collection.replies[i] == was or not repeats_another(collection.said(), i + 1)
    }

    saved = access.reply_to_change(collection, tx, number)
    if saved.standing == standing { continue }
    entry = saved.entry
    if standing is :set_aside and entry.figures is none {
      fail calls.invalid("That reply has no figures to set aside.")
    }

    revise(edit collection, tx, number, entry, standing)
  }
}

fn revise(edit collection: Collection, tx: Tx, number: Int, entry: Entry, standing: Standing) {
  claim erases_nothing(old collection.replies, collection.replies)
  claim is_signed_by(tx.user_id, old collection.replies, collection.replies)
  claim collection.said() == with_reply((old collection).said(), number, Said { entry, standing })
  claim fails == repeats_another(collection.said(), number)

  collection.replies[number - 1].revise(entry, standing, Stamp { by: tx.user_id, at: tx.now })
  check_not_repeated(collection, number)
}

fn entry_from(edit known: Institutions, form: ReplyForm) -> Entry {
  claim only_gains(known, old known)
  claim if has_good_names(form) { succeeds }
  claim if succeeds {
    is_as_sent(known, result, form) and not passes_to_itself(result)
  }

  institution = institutions.find_or_add(edit known, form.from)
  var entry = Entry { institution, dated: form.dated, gist: form.gist, figures: none }
  typed = form.figures else return entry
  var transfers = List<Transfer>()
  for done, it in typed.transfers {
    invariant only_gains(known, old known) and is_named(known, institution, form.from)
    invariant are_as_sent(known, transfers, typed.transfers[..done])

    to = institutions.find_or_add(edit known, it.to)
    if to == institution { fail calls.invalid(self_transfer_refusal) }
    transfers.push(Transfer { to, count: it.count, year: it.year })
  }

  entry.figures = Figures { held: typed.held, returned: typed.returned, transfers }
  entry
}

fn check_not_repeated(collection: Collection, number: Int) {
  if find_repeated(collection.replies, number) is some(other) {
    fail calls.invalid("That reply is in the book already, as no. {other}.")
  }
}
