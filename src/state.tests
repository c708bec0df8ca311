// These tests break each rule in `State.rules` on purpose. The mutations never do, so nothing else
// would notice if a rule were weakened or removed.
import ../share/directory { Institution }

// Returns whether the rules let `user_id` make this edit. Only "officer" is one.
fn is_allowed(user_id: Str, make_edit: fn(edit State)) -> Bool {
  before = sample_state()
  role = if user_id == "officer" { officer_rank } else { 0 }
  var after = copy before, tx = saved_state.fake_tx(user_id, Moment.epoch(), role)
  make_edit(edit after)
  saved_state.run_rules(before, after, edit tx)
  tx.broken_rule is none
}

fn named(name: Str) -> SavedInstitution { SavedInstitution { details: Institution { name } } }

fn sample_state() -> State {
  var sample = State {}
  sample.institutions.insert(1, named("Harlow Museum"))
  sample.collections.insert(1, baskets(40))
  sample
}

fn baskets(count: Int) -> Collection {
  Collection { title: "Baskets", count, first: 1, year: none, source: "" }
}

test "only an officer can set someone else's name" {
  expect is_allowed(each("ann", "officer"), db => db.names.put("ann", "Ann"))
  expect not is_allowed("bo", db => db.names.put("ann", "Ann"))
}

test "an institution is never removed" {
  expect is_allowed("ann", db => db.institutions.put(1, named("Harlow Gallery")))
  expect not is_allowed("officer", db => db.institutions.remove(1))
}

test "only an officer enters, corrects or removes a collection" {
  user = each("officer", "ann", "")
  expect is_allowed(user, db => db.collections.put(each(1, 2), baskets(50))) == (user == "officer")
  expect is_allowed(user, db => db.collections.remove(1)) == (user == "officer")
}
