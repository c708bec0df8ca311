// Reading the record of renamings, which `institutions.update` writes.
import server/backend { User }
import ../share/book { LoggedRenaming, Signature }
import ../share/reply { Entry }
import ./access
import ./collections { signature }
import ./records { Collection, Letter, Reply }
import ./state { State }

pub fn of_institution(user: User, db: State, id: Int) -> List<LoggedRenaming> {
  claim every it in result { is_true_of(db, id, it) }
  claim lists_all_of(db, id, result) and is_oldest_first(result)

  access.renamings(db, user, id).map(((number, it)) => LoggedRenaming {
    number,
    from: it.from,
    to: it.to,
    made: signature(db, it.made),
  })
}

// The renamings of every institution that collection `id` mentions.
pub fn in_collection(
  user: User,
  db: State,
  id: Int,
  collection: Collection,
) -> List<LoggedRenaming> {
  claim are_those_in(db, id, collection, result)

  mentioned = mentioned_in(collection, access.letters(db, user, id))
  prove every it: Int { mentioned.has(it) == mentions(db, id, collection, it) }
  of_institutions(user, db, mentioned)
}

fn of_institutions(user: User, db: State, ids: [Int]) -> List<LoggedRenaming> {
  claim every it in result { ids.any(id => is_true_of(db, id, it)) }
  claim every id in ids { lists_all_of(db, id, result) }
  claim is_oldest_first(result)

  merged(ids.map(id => of_institution(user, db, id)))
}

fn merged(lists: [List<LoggedRenaming>]) -> List<LoggedRenaming> {
  claim every it in result { lists.any(list => list.has(it)) }
  claim every list in lists {
    every it in list { result.has(it) }
  }

  claim is_oldest_first(result)

  lists.flat_map(it => copy it).sorted_by(it => it.number)
}

// The id of each, once.
fn mentioned_in(collection: Collection, letters: [(Int, Letter)]) -> List<Int> {
  claim every id: Int {
    result.has(id)
      == (collection.record.first == id
        or letters.any(it => it.1.institution == id)
        or collection.replies.any(it => reply_mentions(it, id)))
  }

  var ids = Set.of(letters.map(it => it.1.institution))
  ids.add(collection.record.first)
  spec at_first = ids
  for done, reply in collection.replies {
    invariant every id: Int {
      ids.has(id)
        == (at_first.has(id) or collection.replies[..done].any(it => reply_mentions(it, id)))
    }

    add_from_reply(edit ids, reply)
  }

  ids.keys()
}

fn add_from_reply(edit ids: Set<Int>, reply: Reply) {
  claim every id: Int {
    ids.has(id) == ((old ids).has(id) or reply_mentions(reply, id))
  }

  for done, was in reply.history {
    invariant every id: Int {
      ids.has(id)
        == ((old ids).has(id) or reply.history[..done].any(it => entry_mentions(it.entry, id)))
    }

    add_from_entry(edit ids, was.entry)
  }

  add_from_entry(edit ids, reply.entry)
}

fn add_from_entry(edit ids: Set<Int>, entry: Entry) {
  claim every id: Int {
    ids.has(id) == ((old ids).has(id) or entry_mentions(entry, id))
  }

  ids.add(entry.institution)
  for transfer in entry.figures?.transfers else [] { ids.add(transfer.to) }
}

// ## What's promised of a list

// It has every renaming of the institutions that the collection mentions, and no others.
pub spec fn are_those_in(
  db: State,
  id: Int,
  collection: Collection,
  listed: [LoggedRenaming],
) -> Bool {
  has_all = every institution: Int {
    if mentions(db, id, collection, institution) { lists_all_of(db, institution, listed) }
  }

  has_no_others = every it in listed {
    any institution: Int {
      mentions(db, id, collection, institution) and is_true_of(db, institution, it)
    }
  }

  has_all and has_no_others and is_oldest_first(listed)
}

spec fn lists_all_of(db: State, institution: Int, listed: [LoggedRenaming]) -> Bool {
  every number: Int {
    if db.renamings.row((institution, number)) is not none {
      listed.any(it => it.number == number and is_true_of(db, institution, it))
    }
  }
}

spec fn is_true_of(db: State, institution: Int, shown: LoggedRenaming) -> Bool {
  db.renamings.row((institution, shown.number)) is some(saved)
    and shown.from == saved.from
    and shown.to == saved.to
    and shown.made == Signature { name: db.names.row(saved.made.by) else "", at: saved.made.at }
}

spec fn is_oldest_first(listed: [LoggedRenaming]) -> Bool {
  every i in 1..listed.size { listed[i - 1].number <= listed[i].number }
}

// What's struck out counts, and so does what a reply said before, since those show names too.
spec fn mentions(db: State, id: Int, collection: Collection, institution: Int) -> Bool {
  collection.record.first == institution
    or (any number: Int { db.letters.row((id, number))?.institution == institution })
    or collection.replies.any(it => reply_mentions(it, institution))
}

spec fn reply_mentions(reply: Reply, institution: Int) -> Bool {
  entry_mentions(reply.entry, institution)
    or reply.history.any(it => entry_mentions(it.entry, institution))
}

spec fn entry_mentions(entry: Entry, institution: Int) -> Bool {
  entry.institution == institution
    or (entry.figures?.transfers else []).any(it => it.to == institution)
}
