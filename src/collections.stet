// The collections that are being traced. An officer enters them, and everyone reads them.
import calls { Edit }
import server/backend { Staff, User }
import ../share/book { Book, Origin }
import ../share/directory { Names }
import ../share/trail { Totals }
import ./access
import ./institutions
import ./records { Collection }
import ./state { State }

pub data Summary { key id: Int, origin: Origin, totals: Totals }

export query list(user: User, db: State) -> List<Summary> {
  names = institutions.names(user, db)
  access.collections(db, user).map(((id, collection)) => Summary {
    id,
    origin: origin_of(collection, names),
    totals: collection.trail().totals(),
  })
}

export query open(user: User, db: State, id: Int) -> Book {
  collection = access.collection(db, user, id)
  names = institutions.names(user, db)
  Book { id, origin: origin_of(collection, names), first: collection.first, names }
}

export mutation add(_officer: Staff, edit db: State, origin: Origin) -> Int {
  Origin { title, count, first_institution, year, source } = origin
  first = institutions.find_or_add(edit db, first_institution)
  db.last_collection += 1
  db.collections.put(db.last_collection, Collection { title, count, first, year, source })
  db.last_collection
}

export mutation correct(officer: Staff, edit db: State, id: Int, change: Edit<Origin>) -> Origin {
  user = User.of_staff(officer)
  saved = access.collection(db, user, id)
  Origin { title, count, first_institution, year, source } =
    change.over(origin_of(saved, institutions.names(user, db)))
  first = institutions.find_or_add(edit db, first_institution)
  corrected = Collection { title, count, first, year, source }
  db.collections.put(id, corrected)
  origin_of(corrected, institutions.names(user, db))
}

fn origin_of(collection: Collection, names: Names) -> Origin {
  Origin {
    title: collection.title,
    count: collection.count,
    first_institution: names.of(collection.first),
    year: collection.year,
    source: collection.source,
  }
}
