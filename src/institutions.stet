// The museums, universities and dealers that belongings have passed through. Everyone keeps this
// list, and all the collections share it.
import calls { Edit }
import fields
import unicode
import server/backend { User }
import ../share/directory { Institution, InstitutionName, Names }
import ../share/trail { Trail }
import ./access
import ./records { SavedInstitution }
import ./state { State }

// The counts are over all the collections.
pub data ListedInstitution {
  key id: Int,
  details: Institution,
  returned: Int,
  held: Int,
  unexplained: Int,
}

pub ListedInstitution is fields.Fields

export query list(user: User, db: State) -> List<ListedInstitution> {
  trails = access.collections(db, user).map(((_, collection)) => collection.trail())
  access.institutions(db, user).map(((id, saved)) => listed(id, saved.details, trails))
}

fn listed(id: Int, details: Institution, trails: [Trail]) -> ListedInstitution {
  accounts = trails.map(trail => trail.account(id))
  ListedInstitution {
    id,
    details,
    returned: accounts.sum(it => it.returned),
    held: accounts.sum(it => it.held),
    unexplained: accounts.sum(it => it.unexplained()),
  }
}

export query names(user: User, db: State) -> Names {
  claim succeeds and every id: Int {
    result.by_id.get(id) == db.institutions.row(id)?.details.name
  }

  Names { by_id: Map.of(access.institutions(db, user), ((id, saved)) => (id, saved.details.name)) }
}

export mutation add(_user: User, edit db: State, details: Institution) -> Int {
  add_new(edit db, details)
}

export mutation update(
  user: User,
  edit db: State,
  id: Int,
  change: Edit<Institution>,
) -> Institution {
  save(edit db, id, change.over(access.institution(db, user, id)))
}

// A reply often names an institution that nobody has heard of yet, which is then added.
pub fn find_or_add(edit db: State, name: InstitutionName) -> Int {
  id_named(db, name) else add_new(edit db, Institution { name })
}

fn add_new(edit db: State, details: Institution) -> Int {
  id = db.institutions.size() + 1  // None is ever removed.
  _ = save(edit db, id, details)
  id
}

fn id_named(db: State, name: Str) -> Int? {
  db.institutions.find(it => it.name, unicode.name_key(name))?.0
}

// Returns the institution as it was saved.
fn save(edit db: State, id: Int, details: Institution) -> Institution {
  name = InstitutionName.of(unicode.trim(details.name))
    else fail calls.invalid("Enter the institution's name.")
  if id_named(db, name) is some(other) and other != id {
    fail calls.invalid("The book already has an institution with that name.", field: "name")
  }

  saved = Institution { ..details, name }
  db.institutions.put(id, SavedInstitution { details: saved })
  saved
}
