// These tests break each rule in `State.rules` on purpose. The mutations never do, so nothing else
// would notice if a rule were weakened or removed.
import time
import ../share/directory { Institution }
import ../share/reply { Entry }
import ../share/trail { Figures, Transfer }
import ./records { Record, Reply, Stamp }

// Returns whether the rules let `user_id` make this edit. Only "officer" is one.
fn is_allowed(user_id: Str, make_edit: fn(edit State)) -> Bool {
  before = sample_state()
  role = if user_id == "officer" { officer_rank } else { 0 }
  var after = copy before, tx = saved_state.fake_tx(user_id, Moment.epoch(), role)
  make_edit(edit after)
  saved_state.run_rules(before, after, edit tx)
  tx.broken_rule is none
}

fn named(name: Str) -> SavedInstitution { SavedInstitution { details: Institution { name } } }

fn sample_state() -> State {
  var sample = State {}
  sample.institutions.insert(1, named("Harlow Museum"))
  sample.institutions.insert(2, named("Kell College"))
  sample.collections.insert(1, baskets(40))
  sample.collections.insert(2, Collection { record: baskets(5).record })
  sample.letters.insert((1, 1), anns_letter())
  sample.notes.insert((1, 1), a_note("For the elders."))
  sample
}

fn a_note(text: Str) -> Private<Note> {
  Private("officers", Note { text, written: Stamp { by: "officer", at: Moment.epoch() } })
}

fn anns_letter() -> Letter {
  logged = Stamp { by: "ann", at: Moment.epoch() }
  Letter { institution: 1, dated: time.date(logged.at), text: "Dear colleagues", logged }
}

// Ann has logged that the museum holds 30 of these.
fn baskets(count: Int) -> Collection {
  record = Record { title: "Baskets", count, first: 1, year: none, source: "" }
  Collection { record, replies: [reply_by("ann", Figures { held: 30 })] }
}

fn reply_by(user_id: Str, figures: Figures) -> Reply {
  entry = Entry { institution: 1, dated: time.date(Moment.epoch()), gist: "Found.", figures }
  Reply { entry, standing: :stands, logged: Stamp { by: user_id, at: Moment.epoch() } }
}

fn may_log(user_id: Str, reply: Reply) -> Bool {
  is_allowed(user_id, db => { _ = db.collections.update(1, it => it.replies.push(reply)) })
}

test "only an officer can set someone else's name" {
  expect is_allowed(each("ann", "officer"), db => db.names.put("ann", "Ann"))
  expect not is_allowed("bo", db => db.names.put("ann", "Ann"))
}

test "an institution is never removed" {
  expect is_allowed("ann", db => db.institutions.put(1, named("Harlow Gallery")))
  expect not is_allowed("officer", db => db.institutions.remove(2))
}

test "only an officer enters, corrects or removes a collection" {
  user = each("officer", "ann", "")
  untraced = Collection { record: baskets(50).record }
  expect is_allowed(user, db => db.collections.put(1, baskets(50))) == (user == "officer")
  expect is_allowed(user, db => db.collections.put(3, untraced)) == (user == "officer")
  expect is_allowed(user, db => db.collections.remove(2)) == (user == "officer")
}

test "no reply that's counted claims more than was received" {
  count = each(40, 41)
  passing = reply_by("ann", Figures { transfers: [Transfer { to: 2, count }] })
  expect may_log("ann", passing) == (count == 40)
  expect may_log("ann", Reply { ..passing, standing: :set_aside })
  expect not is_allowed("officer", db => db.collections.put(1, baskets(29)))
}

// Whether the user may put this in place of Ann's reply.
fn may_replace(user_id: Str, reply: Reply) -> Bool {
  is_allowed(user_id, db => db.collections.put(1, Collection { ..baskets(40), replies: [reply] }))
}

fn struck_by(user_id: Str) -> Reply {
  var reply = copy baskets(40).replies[0]
  reply.revise(copy reply.entry, :struck, Stamp { by: user_id, at: Moment.epoch() })
  reply
}

test "no reply is erased, nor what it said before" {
  expect not is_allowed("officer", db => db.collections.remove(1))
  expect not may_replace("ann", reply_by("ann", Figures { held: 29 }))
  var forgetful = struck_by("ann")
  forgetful.history[0].entry.gist = "Something else."
  expect not may_replace("ann", forgetful)
}

test "nobody logs or changes a reply in someone else's name" {
  expect may_log("bo", reply_by("bo", Figures {}))
  expect not may_log(each("bo", "officer"), reply_by("ann", Figures {}))
  expect not may_replace("officer", struck_by("ann"))
}

test "only an officer changes someone else's reply" {
  user = each("ann", "bo", "officer")
  expect may_replace(user, struck_by(user)) == (user != "bo")
}

test "a letter is only ever struck out or restored" {
  expect not is_allowed("officer", db => db.letters.remove((1, 1)))
  expect not is_allowed("ann", db => db.letters.put((1, 1), Letter { ..anns_letter(), text: "Hi" }))
}

test "a letter is logged by its writer, and changed by them or an officer" {
  (user, struck) = (each("ann", "bo", "officer"), Letter { ..anns_letter(), is_struck: true })
  expect is_allowed(user, db => db.letters.put((1, 2), anns_letter())) == (user == "ann")
  expect is_allowed(user, db => db.letters.put((1, 1), struck)) == (user != "bo")
}

test "only an officer writes or deletes a cultural note" {
  user = each("officer", "ann", "")
  expect is_allowed(user, db => db.notes.put((1, each(1, 2)), a_note("New.")))
    == (user == "officer")
  expect is_allowed(user, db => db.notes.remove((1, 1))) == (user == "officer")
}

test "every institution that's mentioned is in the book" {
  expect not may_log("ann", reply_by("ann", Figures { transfers: [Transfer { to: 9, count: 1 }] }))
  expect not is_allowed("ann", db => db.letters.put((1, 2), Letter {
    ..anns_letter(),
    institution: 9,
  }))
}

test "every letter and note belongs to a collection" {
  expect not is_allowed("ann", db => db.letters.put((9, 1), anns_letter()))
  expect not is_allowed("officer", db => db.notes.put((9, 1), a_note("New.")))
  expect not is_allowed("officer", db => {
    db.notes.put((2, 1), a_note("New."))
    db.collections.remove(2)
  })
}
