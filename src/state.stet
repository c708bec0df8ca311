// What the server saves, and the rules that it follows. Rows are held in memory, and each change is
// synced to a log on disk before the reply is sent.
import unicode
import server/backend { Staff }
import server/members
import server/private_rows { Private }
import server/saved_state
import server/store
import ../share/names { reading_of }
import ./records { Collection, Letter, Note, Renaming, SavedInstitution }
import ./roles { officer_rank }
import ./rules

// A form shows the message that follows each `where`.
pub type UserName = Text
  where not it.is_blank() and it.char_count() <= 100, "Enter a name of up to 100 characters."

// `reading` isn't unique, since an older book may have two names that read the same.
pub data InstitutionIndexes { name: store.Index<Text>, reading: store.Index<Text> }

pub InstitutionIndexes is store.Indexes<Int, SavedInstitution> {
  fn add_keys(edit self, _id: Int, institution: SavedInstitution) {
    @name.add_unique(unicode.name_key(institution.details.name))
    @reading.add(reading_of(institution.details.name))
  }
}

pub type Institutions = store.Table<Int, SavedInstitution, store.InMemory, InstitutionIndexes>
pub type Notes = store.Table<(Int, Int), Private<Note>>  // by collection and number

pub type State {
  // By user id. Show these to others, and not email addresses.
  pub names: store.Table<Text, UserName> = store.Table(),
  // Who last invited each person, by user id. An older book's invitations aren't here.
  pub invited_by: store.Table<Text, Text> = store.Table(),
  pub institutions: Institutions = store.Table(),
  // By institution and number. The numbers run through the whole book, so they give the order.
  pub renamings: store.Table<(Int, Int), Renaming> = store.Table(),
  pub collections: store.Table<Int, Collection> = store.Table(),
  pub last_collection: Int = 0,
  pub letters: store.Table<(Int, Int), Letter> = store.Table(),  // by collection and number
  // This is private, so that other modules have to go through `notes_for`. Keep queries and
  // mutations out of this one.
  notes: Notes = store.Table(),
}

pub State is store.Tables

// Only an officer's call comes with a Staff. So no code that runs for anyone else can read a note,
// count the notes or ask whether there's one.
pub fn State.notes_for(self, _officer: Staff) -> edit Notes { @notes }

// This is for the proofs in privacy.stet, and package.stet keeps other modules from calling it.
pub fn State.replace_notes(edit self, take other: Notes) { @notes = other }

pub spec fn State.differs_only_in_notes(self, other: State) -> Bool {
  identical(self, State { ..other, notes: @notes })
}

// Nothing has changed but this one collection, except that institutions may have been added.
pub spec fn State.only_changes_collection(self, was: State, id: Int) -> Bool {
  others_same = every other: Int {
    other == id or @collections.row(other) == was.collections.row(other)
  }

  others_same
    and only_gains(@institutions, was.institutions)
    and identical(self, State { ..was, collections: @collections, institutions: @institutions })
}

// Nothing has changed but this one institution, and the record of renamings.
pub spec fn State.only_changes_institution(self, was: State, id: Int) -> Bool {
  @institutions.differs_only_at(was.institutions, id)
    and identical(self, State { ..was, institutions: @institutions, renamings: @renamings })
}

pub spec fn only_gains(now: Institutions, was: Institutions) -> Bool {
  every id: Int { was.row(id) is none or now.row(id) == was.row(id) }
}

pub const database = saved_state.Database<State>.new()

// Users sign in with an email address that they've shown is theirs. Their session is in a cookie.
pub const store_options: saved_state.Options = saved_state.Options {
  members: members.Options {
    token_transport: :cookie,
    names: :confirmed_emails,
    // So that an officer who leaves can be removed by another.
    top_role: officer_rank,
  },
}

pub State is saved_state.Stored {
  keeps_members = true
  keeps_jobs = true
  staff_role = officer_rank  // The lowest rank for an export that takes `Staff`.

  // This runs after every change, whichever mutation or job made it. If a rule is broken,
  // nothing is saved.
  fn rules(before: State, after: State, edit tx: saved_state.Tx) {
    // A new table won't compile until it's listed here, so that its rules aren't forgotten.
    State {
      names: _,
      invited_by: _,
      institutions: _,
      renamings: _,
      collections: _,
      last_collection: _,
      letters: _,
      notes,
    } = after

    rules.for_people(before, after, edit tx)
    rules.for_institutions(before, after, edit tx)
    rules.for_old_records(before, after, edit tx)
    rules.for_replies(before, after, edit tx)
    rules.for_letters(before, after, edit tx)
    rules.for_dates(before, after, edit tx)
    rules.for_requests(before, after, edit tx)

    same_notes = notes.all_changes(before.notes, (_, _, _) => false)
    kept_notes = tx.keeps_rule(
      "only an officer writes or deletes a cultural note",
      same_notes or rules.is_by_officer(tx),
    )
    proved require kept_notes
  }

  // These are tested after every change too, and on all the rows when a new release starts.
  fn invariants(before: State, after: State, edit checks: saved_state.Checks) {
    // Keep a `proved require` here, or those in the calls below aren't passed on to the routes.
    kept_sums = checks.keeps_rule(
      "no reply or handover that's counted claims more than was received",
      after.collections.all_changes(before.collections, (_, _, now) => now?.adds_up() != false),
    )
    proved require kept_sums

    rules.reply_invariants(before, after, edit checks)
    rules.request_invariants(before, after, edit checks)
    rules.institution_invariants(before, after, edit checks)

    State { collections, letters, notes, .. } = after
    all_filed = letters.all_changes(before.letters, (key, _, _) => collections.has(key.0))
      and notes.all_changes(before.notes, (key, _, _) => collections.has(key.0))
      and collections.all_changes(before.collections, (id, _, now) => {
        now is not none or letters.count_under(id) + notes.count_under(id) == 0
      })

    checks.guard_rule("every letter and note belongs to a collection", all_filed)
  }
}
