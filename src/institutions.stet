// The museums, universities and dealers that belongings have passed through. Everyone keeps this
// list, and all the collections share it.
import calls { Edit }
import fields
import unicode
import server/backend { Tx, User }
import ../share/book { LoggedRenaming }
import ../share/directory { Institution, InstitutionName, Names }
import ../share/names { reading_of }
import ../share/trail { Account }
import ./access
import ./records { Renaming, SavedInstitution, Stamp }
import ./renamings { of_institution }
import ./state { Institutions, State, only_gains }

// The counts are over all the collections.
pub data ListedInstitution {
  key id: Int,
  details: Institution,
  former_names: List<Text>,  // each once, and without the present one
  renamings: List<LoggedRenaming>,
  returned: Int,
  held: Int,
  unexplained: Int,
}

pub ListedInstitution is fields.Fields

export query list(user: User, db: State) -> List<ListedInstitution> {
  // Keeps just each trail's accounts, since all their moves may not fit in a request's memory.
  ids = access.collection_ids(db, user)
  ledgers = ids.map(id => copy access.collection(db, user, id).trail().accounts)
  access.institutions(db, user)
    .map(((id, saved)) => listed(id, saved.details, of_institution(user, db, id), ledgers))
}

fn listed(
  id: Int,
  details: Institution,
  take renamings: List<LoggedRenaming>,
  ledgers: [Map<Int, Account>],
) -> ListedInstitution {
  accounts = ledgers.map(ledger => ledger.get(id) else Account {})
  ListedInstitution {
    id,
    details,
    former_names: Set.of(renamings.map(it => it.from)).keys().filter(it => it != details.name),
    renamings,
    returned: accounts.sum(it => it.returned),
    held: accounts.sum(it => it.held),
    unexplained: accounts.sum(it => it.unexplained()),
  }
}

export query names(user: User, db: State) -> Names {
  claim succeeds and every id: Int {
    result.by_id.get(id) == db.institutions.row(id)?.details.name
  }

  Names { by_id: Map.of(access.institutions(db, user), ((id, saved)) => (id, saved.details.name)) }
}

export mutation add(_user: User, edit db: State, details: Institution) -> Int {
  add_new(edit db.institutions, details)
}

export mutation update(
  user: User,
  edit db: State,
  edit tx: Tx,
  id: Int,
  change: Edit<Institution>,
) -> Institution {
  // So a renaming changes no figure, since those come from the collections alone.
  claim db.only_changes_institution(old db, id)

  saved = access.institution(db, user, id)
  details = checked(db.institutions, id, change.over(saved))
  if details.name != saved.name {
    made = Stamp { by: tx.user_id, at: tx.now }
    number = db.renamings.size() + 1  // None is ever removed.
    db.renamings.insert((id, number), Renaming { from: saved.name, to: details.name, made })
  }

  db.institutions.put(id, SavedInstitution { details })
  details
}

// What's the same in any two spellings of one name.
pub spec fn key_of(typed: Str) -> Text { reading_of(unicode.trim(typed)) }

// Trimming leaves a name. A blank one doesn't fit its type, but no proof connects the two.
pub spec fn can_be_name(typed: Str) -> Bool { InstitutionName.of(unicode.trim(typed)) is not none }

pub spec fn is_named(known: Institutions, id: Int, typed: Str) -> Bool {
  known.row(id) is some(it) and reading_of(it.details.name) == key_of(typed)
}

// A reply often names an institution that nobody has heard of yet, which is then added.
pub fn find_or_add(edit known: Institutions, name: InstitutionName) -> Int {
  claim if can_be_name(name) { succeeds }
  claim if succeeds { is_named(known, result, name) }
  claim only_gains(known, old known)

  id_named(known, unicode.trim(name)) else add_new(edit known, Institution { name })
}

fn add_new(edit known: Institutions, details: Institution) -> Int {
  id = known.size() + 1  // None is ever removed.
  known.insert(id, SavedInstitution { details: checked(known, id, details) })
  id
}

// An older book may have two names that read the same, so the one that's spelled this way comes
// first. Correcting a reply would otherwise move its items to the other.
fn id_named(known: Institutions, name: Str) -> Int? {
  if known.find(it => it.name, unicode.name_key(name)) is some((id, _)) { return id }
  known.all_with_key(it => it.reading, reading_of(name)).keys().first()
}

// Returns the institution as it's to be saved.
fn checked(known: Institutions, id: Int, details: Institution) -> Institution {
  name = InstitutionName.of(unicode.trim(details.name))
    else fail calls.invalid("Enter the institution's name.")
  if id_named(known, name) is some(other) and other != id {
    fail calls.invalid("The book already has an institution with that name.", field: "name")
  }

  Institution { ..details, name }
}
