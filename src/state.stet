// What the server saves, and the rules that it follows. Rows are held in memory, and each change is
// synced to a log on disk before the reply is sent.
import unicode
import server/backend { Staff }
import server/members
import server/private_rows { Private }
import server/saved_state
import server/store
import ../share/names { reading_of }
import ./record_keeping {
  adds_only_possible_dates, adds_no_repeat, adds_no_self_transfer, all_new_transfers,
  changes_only_own, erases_nothing, has_begun, is_by, is_possible_date, is_signed_by,
  renaming_between,
}
import ./records { Collection, Letter, Note, Renaming, SavedInstitution, Stamp }
import ./request_keeping { only_adds_or_strikes, stay_sound }
import ./roles { officer_rank }

// A form shows the message that follows each `where`.
pub type UserName = Text
  where not it.is_blank() and it.char_count() <= 100, "Enter a name of up to 100 characters."

// `reading` isn't unique, since an older book may have two names that read the same.
pub data InstitutionIndexes { name: store.Index<Text>, reading: store.Index<Text> }

pub InstitutionIndexes is store.Indexes<Int, SavedInstitution> {
  fn add_keys(edit self, _id: Int, institution: SavedInstitution) {
    @name.add_unique(unicode.name_key(institution.details.name))
    @reading.add(reading_of(institution.details.name))
  }
}

pub type Institutions = store.Table<Int, SavedInstitution, store.InMemory, InstitutionIndexes>
pub type Notes = store.Table<(Int, Int), Private<Note>>  // by collection and number

pub type State {
  // By user id. Show these to others, and not email addresses.
  pub names: store.Table<Text, UserName> = store.Table(),
  // Who last invited each person, by user id. An older book's invitations aren't here.
  pub invited_by: store.Table<Text, Text> = store.Table(),
  pub institutions: Institutions = store.Table(),
  // By institution and number. The numbers run through the whole book, so they give the order.
  pub renamings: store.Table<(Int, Int), Renaming> = store.Table(),
  pub collections: store.Table<Int, Collection> = store.Table(),
  pub last_collection: Int = 0,
  pub letters: store.Table<(Int, Int), Letter> = store.Table(),  // by collection and number
  // This is private, so that other modules have to go through `notes_for`. Keep queries and
  // mutations out of this one.
  notes: Notes = store.Table(),
}

pub State is store.Tables

// Only an officer's call comes with a Staff. So no code that runs for anyone else can read a note,
// count the notes or ask whether there's one.
pub fn State.notes_for(self, _officer: Staff) -> edit Notes { @notes }

// This is for the proofs in privacy.stet, and package.stet keeps other modules from calling it.
pub fn State.replace_notes(edit self, take other: Notes) { @notes = other }

pub spec fn State.differs_only_in_notes(self, other: State) -> Bool {
  identical(self, State { ..other, notes: @notes })
}

// Nothing has changed but this one collection, except that institutions may have been added.
pub spec fn State.only_changes_collection(self, was: State, id: Int) -> Bool {
  others_same = every other: Int {
    other == id or @collections.row(other) == was.collections.row(other)
  }

  others_same
    and only_gains(@institutions, was.institutions)
    and identical(self, State { ..was, collections: @collections, institutions: @institutions })
}

// Nothing has changed but this one institution, and the record of renamings.
pub spec fn State.only_changes_institution(self, was: State, id: Int) -> Bool {
  @institutions.differs_only_at(was.institutions, id)
    and identical(self, State { ..was, institutions: @institutions, renamings: @renamings })
}

pub spec fn only_gains(now: Institutions, was: Institutions) -> Bool {
  every id: Int { was.row(id) is none or now.row(id) == was.row(id) }
}

pub const database = saved_state.Database<State>.new()

// Users sign in with an email address that they've shown is theirs. Their session is in a cookie.
pub const store_options: saved_state.Options = saved_state.Options {
  members: members.Options {
    token_transport: :cookie,
    names: :confirmed_emails,
    // So that an officer who leaves can be removed by another.
    top_role: officer_rank,
  },
}

pub State is saved_state.Stored {
  keeps_members = true
  keeps_jobs = true
  staff_role = officer_rank  // The lowest rank for an export that takes `Staff`.

  // This runs after every change, whichever mutation, job or sign-up made it. If a rule is broken,
  // nothing is saved.
  fn rules(before: State, after: State, edit tx: saved_state.Tx) {
    State {
      names,
      invited_by,
      institutions,
      renamings,
      collections,
      last_collection: _,
      letters,
      notes,
    } = after

    is_officer = tx.role >= officer_rank

    only_own_name = names.all_changes(before.names, (member_id, _, _) => member_id == tx.user_id)
    kept_names =
      tx.keeps_rule("only an officer can set someone else's name", only_own_name or is_officer)
    proved require kept_names

    // A signature shows just the name, so that has to say who it was.
    none_shared = names.all_new_values(
      before.names,
      name => reading_of(name),
      reading => names.all().values().count(name => reading_of(name) == reading) == 1,
    )

    tx.guard_rule("nobody is given a name that reads like someone else's", none_shared)

    // The accounts aren't in the State, so this can't go by which rows have changed.
    all_backed = invited_by.all().to_list().all(((id, sender)) => {
      tx.members.get(id)?.invited != true
        or (tx.members.get(sender) is some(it) and it.role >= officer_rank and not it.disabled)
    })

    tx.guard_rule("an open invitation's last sender is still an officer", all_backed)

    none_removed = institutions.all_changes(before.institutions, (_, _, now) => now is not none)
    kept_institutions = tx.keeps_rule("an institution is never removed", none_removed)
    proved require kept_institutions

    none_alike = institutions.all_new_values(
      before.institutions,
      it => reading_of(it.details.name),
      reading => institutions.count_by(it => it.reading, reading) == 1,
    )

    tx.guard_rule("no institution is given a name that reads like another's", none_alike)

    next_renaming = before.renamings.size() + 1
    stamp = Stamp { by: tx.user_id, at: tx.now }
    all_recorded = institutions.all_changes(before.institutions, (id, was, now) => {
      renaming = renaming_between(was, now, stamp) else return true
      renamings.get((id, next_renaming)) == renaming
    })

    kept_record = tx.keeps_rule("each renaming is recorded, with who did it and when", all_recorded)
    proved require kept_record

    all_true = renamings.all_changes(before.renamings, ((id, number), was, now) => {
      was is none
        and number == next_renaming
        and now == renaming_between(before.institutions.get(id), institutions.get(id), stamp)
    })

    kept_renamings =
      tx.keeps_rule("no record of a renaming is made up, changed or removed", all_true)
    proved require kept_renamings

    same_origins =
      collections.all_changes(before.collections, (_, was, now) => was?.record == now?.record)
    kept_origins = tx.keeps_rule(
      "only an officer enters, corrects or removes a collection",
      same_origins or is_officer,
    )
    proved require kept_origins

    nothing_erased = collections.all_changes(before.collections, (_, was, now) => {
      erases_nothing(was?.replies else [], now?.replies else [])
    })

    kept_replies = tx.keeps_rule("no reply is erased, nor what it said before", nothing_erased)
    proved require kept_replies

    all_signed = collections.all_changes(before.collections, (_, was, now) => {
      is_signed_by(tx.user_id, was?.replies else [], now?.replies else [])
    })

    kept_signatures =
      tx.keeps_rule("nobody logs or changes a reply in someone else's name", all_signed)
    proved require kept_signatures

    only_own_replies = collections.all_changes(before.collections, (_, was, now) => {
      changes_only_own(tx.user_id, was?.replies else [], now?.replies else [])
    })

    kept_own_replies =
      tx.keeps_rule("only an officer changes someone else's reply", only_own_replies or is_officer)
    proved require kept_own_replies

    only_struck = letters.all_changes(before.letters, (_, was, now) => {
      letter = was else return true
      now is some(it) and Letter { ..it, is_struck: letter.is_struck } == letter
    })

    kept_letters = tx.keeps_rule("a letter is only ever struck out or restored", only_struck)
    proved require kept_letters

    only_own_letters = letters.all_changes(before.letters, (_, was, now) => {
      now?.logged.by == tx.user_id or (is_officer and was is not none)
    })

    kept_own_letters = tx.keeps_rule(
      "a letter is logged by its writer, and changed by them or an officer",
      only_own_letters,
    )
    proved require kept_own_letters

    all_possible = collections.all_changes(before.collections, (_, was, now) => {
      adds_only_possible_dates(tx.now, was?.replies else [], now?.replies else [])
    })
      and letters.all_new_values(
        before.letters,
        it => it.dated,
        dated => is_possible_date(dated, tx.now),
      )

    kept_dates = tx.keeps_rule(
      "nothing is given a date before 1492, or one that hasn't begun anywhere",
      all_possible,
    )
    proved require kept_dates

    // These two aren't invariants, since a book that breaks them has to open.
    all_begun = collections.all_changes(before.collections, (_, was, now) => {
      (was?.record == now?.record or has_begun(now?.record.year, tx.now))
        and all_new_transfers(
          was?.replies else [],
          now?.replies else [],
          (_, it) => has_begun(it.year, tx.now),
        )
    })

    kept_years = tx.keeps_rule(
      "nothing is entered or corrected with a year that hasn't begun anywhere",
      all_begun,
    )
    proved require kept_years

    none_late = collections.all_changes(before.collections, (_, was, now) => {
      all_new_transfers(
        was?.replies else [],
        now?.replies else [],
        (entry, it) => is_by(it.year, entry.dated.year),
      )
    })

    kept_order = tx.keeps_rule(
      "no reply is logged or corrected with a transfer in a later year than its own",
      none_late,
    )
    proved require kept_order

    same_requests = collections.all_changes(before.collections, (_, was, now) => {
      (was?.requests else []) == (now?.requests else [])
    })

    kept_requests = tx.keeps_rule(
      "only an officer enters or strikes out a request, an outcome or a handover",
      same_requests or is_officer,
    )
    proved require kept_requests

    all_on_record = collections.all_changes(before.collections, (_, was, now) => {
      only_adds_or_strikes(stamp, was?.requests else [], now?.requests else [])
    })

    kept_on_record = tx.keeps_rule(
      "a request, an outcome or a handover is signed, has a possible date, and is only ever struck out",
      all_on_record,
    )
    proved require kept_on_record

    same_notes = notes.all_changes(before.notes, (_, _, _) => false)
    kept_notes =
      tx.keeps_rule("only an officer writes or deletes a cultural note", same_notes or is_officer)
    proved require kept_notes
  }

  // These are tested after every change too, and on all the rows when a new release starts.
  fn invariants(before: State, after: State, edit checks: saved_state.Checks) {
    all_add_up =
      after.collections.all_changes(before.collections, (_, _, now) => now?.adds_up() != false)
    kept_sums = checks.keeps_rule(
      "no reply or handover that's counted claims more than was received",
      all_add_up,
    )
    proved require kept_sums

    State { institutions, collections, letters, notes, .. } = after
    none_to_itself = collections.all_changes(before.collections, (_, was, now) => {
      adds_no_self_transfer(was?.replies else [], now?.replies else [])
    })

    kept_transfers = checks.keeps_rule("no reply passes items to its own writer", none_to_itself)
    proved require kept_transfers

    no_repeats = collections.all_changes(before.collections, (_, was, now) => {
      adds_no_repeat(was?.replies else [], now?.replies else [])
    })

    kept_repeats =
      checks.keeps_rule("no reply repeats another, unless one of them is struck out", no_repeats)
    proved require kept_repeats

    all_sound = collections.all_changes(before.collections, (_, was, now) => {
      stay_sound(was?.requests else [], now?.requests else [])
    })

    kept_handovers = checks.keeps_rule(
      "no request has more handed over than it asks for, or anything dated before it",
      all_sound,
    )
    proved require kept_handovers

    all_known = collections.all_changes(before.collections, (_, _, now) => {
      (now?.institutions() else []).all(id => institutions.has(id))
    }) and letters.all_new_values(before.letters, it => it.institution, id => institutions.has(id))

    checks.guard_rule("every institution that's mentioned is in the book", all_known)

    all_filed = letters.all_changes(before.letters, (key, _, _) => collections.has(key.0))
      and notes.all_changes(before.notes, (key, _, _) => collections.has(key.0))
      and collections.all_changes(before.collections, (id, _, now) => {
        now is not none or letters.count_under(id) + notes.count_under(id) == 0
      })

    checks.guard_rule("every letter and note belongs to a collection", all_filed)
  }
}
