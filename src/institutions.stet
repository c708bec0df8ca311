// The museums, universities and dealers that belongings have passed through. Everyone keeps this
// list, and all the collections share it.
import calls { Edit }
import fields
import unicode
import server/backend { User }
import ../share/directory { Institution, InstitutionName }
import ./access
import ./state { SavedInstitution, State }

pub data ListedInstitution { key id: Int, details: Institution }
pub ListedInstitution is fields.Fields

export query list(user: User, db: State) -> List<ListedInstitution> {
  access.institutions(db, user).map((id, details) => ListedInstitution { id, details })
}

export mutation add(_user: User, edit db: State, details: Institution) -> Int {
  id = next_id(db)
  _ = save(edit db, id, details)
  id
}

export mutation update(
  user: User,
  edit db: State,
  id: Int,
  change: Edit<Institution>,
) -> Institution {
  save(edit db, id, change.over(access.institution(db, user, id)))
}

// Institutions are numbered from 1, and none is ever removed.
fn next_id(db: State) -> Int { db.institutions.size() + 1 }

fn id_named(db: State, name: Str) -> Int? {
  db.institutions.find(it => it.name, unicode.name_key(name))?.0
}

// Returns the institution as it was saved.
fn save(edit db: State, id: Int, details: Institution) -> Institution {
  name = InstitutionName.of(unicode.trim(details.name))
    else fail calls.invalid("Enter the institution's name.")
  if id_named(db, name) is some(other) and other != id {
    fail calls.invalid("The book already has an institution with that name.", field: "name")
  }

  saved = Institution { ..details, name }
  db.institutions.put(id, SavedInstitution { details: saved })
  saved
}
