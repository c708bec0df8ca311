// These tests break each rule in state.stet and rules.stet on purpose. The mutations never do, so
// nothing else would notice if a rule were weakened or removed.
import time
import ../share/directory { Institution }
import ../share/reply { Entry, Standing }
import ../share/request { Asking, Event, EventKind }
import ../share/trail { Figures, Transfer }
import ./records { Record, Reply, Request, SavedEvent, Stamp }

// Returns whether the rules let `user_id` make this edit. Only "officer" is one.
fn is_allowed(
  user_id: Str,
  before: State = sample_state(),
  now: Moment = Moment.epoch(),
  make_edit: fn(edit State),
) -> Bool {
  role = if user_id == "officer" { officer_rank } else { 0 }
  var after = copy before, tx = saved_state.fake_tx(user_id, now, role)
  make_edit(edit after)
  saved_state.run_rules(before, after, edit tx)
  tx.broken_rule is none
}

fn named(name: Str) -> SavedInstitution { SavedInstitution { details: Institution { name } } }

fn sample_state() -> State {
  var sample = State {}
  sample.institutions.insert(1, named("Harlow Museum"))
  sample.institutions.insert(2, named("Kell College"))
  sample.institutions.insert(3, named("Orrin Society"))
  sample.collections.insert(1, baskets(40))
  sample.collections.insert(2, Collection { record: baskets(5).record })
  sample.letters.insert((1, 1), anns_letter())
  sample.notes.insert((1, 1), a_note("For the elders."))
  sample
}

fn a_note(text: Str) -> Private<Note> {
  Private("officers", Note { text, written: Stamp { by: "officer", at: Moment.epoch() } })
}

fn anns_letter() -> Letter {
  logged = Stamp { by: "ann", at: Moment.epoch() }
  Letter { institution: 1, dated: time.date(logged.at), text: "Dear colleagues", logged }
}

// Ann has logged that the museum holds 30 of these.
fn baskets(count: Int) -> Collection {
  record = Record { title: "Baskets", count, first: 1, year: none, source: "" }
  Collection { record, replies: [reply_by("ann", Figures { held: 30 })] }
}

fn reply_by(user_id: Str, figures: Figures) -> Reply {
  entry = Entry { institution: 1, dated: time.date(Moment.epoch()), gist: "Found.", figures }
  Reply { entry, standing: :stands, logged: Stamp { by: user_id, at: Moment.epoch() } }
}

fn may_log(user_id: Str, reply: Reply) -> Bool {
  is_allowed(user_id, db => { _ = db.collections.update(1, it => it.replies.push(reply)) })
}

test "only an officer can set someone else's name" {
  expect is_allowed(each("ann", "officer"), db => db.names.put("ann", "Ann"))
  expect not is_allowed("bo", db => db.names.put("ann", "Ann"))
}

test "nobody is given a name that reads like someone else's" {
  var before = sample_state()
  before.names.put("officer", "Marie Tallis")
  (user, name) = (each("ann", "officer"), each("Marie Tallis", "marie  TALLIS\u{200b}", "Marie"))
  expect is_allowed(user, before: before, db => db.names.put("ann", name)) == (name == "Marie")
}

test "an open invitation's last sender is still an officer" {
  var tx = saved_state.fake_tx("officer", Moment.epoch(), officer_rank)
  (role, is_disabled) = (each(0, officer_rank), each(false, true))
  [sender, invitee] = ["zoe", "pat"].map(name => {
    members.add_account(edit tx, "{name}@example.com", members.no_password(), database).id
  }) else never

  members.set_role(edit tx, sender, role, members.allowed_by_app(), database)
  if is_disabled {
    members.disable(edit tx, sender, members.allowed_by_app(), database)
  }

  var book = sample_state()
  book.invited_by.put(invitee, sender)
  saved_state.run_rules(book, book, edit tx)
  expect (tx.broken_rule is none) == (role == officer_rank and not is_disabled)
}

fn anns_renaming(from: Str, to: Str) -> Renaming {
  Renaming { from, to, made: Stamp { by: "ann", at: Moment.epoch() } }
}

// Ann saves an institution, with a record of the renaming if it is one.
fn save_institution(edit db: State, id: Int, details: Institution) {
  if db.institutions.get(id)?.details.name is some(was) and was != details.name {
    db.renamings.put((id, db.renamings.size() + 1), anns_renaming(was, details.name))
  }

  db.institutions.put(id, SavedInstitution { details })
}

test "an institution is never removed" {
  expect is_allowed("ann", db => save_institution(edit db, 1, Institution {
    name: "Harlow Gallery",
  }))

  expect not is_allowed("officer", db => db.institutions.remove(2))
}

test "no institution is given a name that reads like another's" {
  (id, name) = (each(1, 4), each("Kell  College", "Kell\u{a0}College", "Kell Colleges"))
  expect is_allowed("ann", db => save_institution(edit db, id, Institution { name }))
    == (name == "Kell Colleges")
}

test "two that already read alike can be edited, and told apart" {
  var before = sample_state()
  before.institutions.put(4, named("Kell  College"))
  details = Institution { name: each("Kell  College", "Kell Annex"), place: "Kell" }
  expect is_allowed("ann", before: before, db => save_institution(edit db, 4, details))
}

test "each renaming is recorded, with who did it and when" {
  name = each("Kell University", "KELL College")
  expect not is_allowed(each("ann", "officer"), db => db.institutions.put(2, named(name)))

  right = anns_renaming("Kell College", name)
  (key, recorded) = each(
    ((2, 1), right),
    ((1, 1), right),
    ((2, 2), right),
    ((2, 1), Renaming { ..right, from: "Kell School" }),
    ((2, 1), Renaming { ..right, to: "Kell School" }),
    ((2, 1), Renaming { ..right, made: Stamp { ..right.made, by: "bo" } }),
    ((2, 1), Renaming { ..right, made: Stamp { ..right.made, at: Moment.epoch() - 1ms } }),
  )

  is_saved = is_allowed("ann", db => {
    db.institutions.put(2, named(name))
    db.renamings.put(key, recorded)
  })

  expect is_saved == (key == (2, 1) and recorded == right)
}

test "no record of a renaming is made up, changed or removed" {
  var before = sample_state()
  save_institution(edit before, 2, Institution { name: "Kell University" })
  (user, other) = (each("ann", "officer"), anns_renaming("Kell School", "Kell University"))
  expect not is_allowed(user, before: before, db => db.renamings.put((2, each(1, 2)), other))
  expect not is_allowed(user, before: before, db => db.renamings.remove((2, 1)))
}

test "only an officer enters, corrects or removes a collection" {
  user = each("officer", "ann", "")
  untraced = Collection { record: baskets(50).record }
  expect is_allowed(user, db => db.collections.put(1, baskets(50))) == (user == "officer")
  expect is_allowed(user, db => db.collections.put(3, untraced)) == (user == "officer")
  expect is_allowed(user, db => db.collections.remove(2)) == (user == "officer")
}

test "no reply that's counted claims more than was received" {
  count = each(40, 41)
  passing = reply_by("ann", Figures { transfers: [Transfer { to: 2, count }] })
  expect may_log("ann", passing) == (count == 40)
  expect may_log("ann", Reply { ..passing, standing: :set_aside })
  expect not is_allowed("officer", db => db.collections.put(1, baskets(29)))
}

// Whether the user may put this in place of Ann's reply.
fn may_replace(user_id: Str, reply: Reply) -> Bool {
  is_allowed(user_id, db => db.collections.put(1, Collection { ..baskets(40), replies: [reply] }))
}

fn struck_by(user_id: Str) -> Reply {
  var reply = copy baskets(40).replies[0]
  reply.revise(copy reply.entry, :struck, Stamp { by: user_id, at: Moment.epoch() })
  reply
}

test "no reply is erased, nor what it said before" {
  expect not is_allowed("officer", db => db.collections.remove(1))
  expect not is_allowed("officer", db => { _ = db.collections.update(1, it => it.replies.clear()) })
  expect not may_replace("ann", reply_by("ann", Figures { held: 29 }))
  var forgetful = struck_by("ann")
  forgetful.history[0].entry.gist = "Something else."
  expect not may_replace("ann", forgetful)
}

test "nobody logs or changes a reply in someone else's name" {
  expect may_log("bo", reply_by("bo", Figures {}))
  expect not may_log(each("bo", "officer"), reply_by("ann", Figures {}))
  expect not may_replace("officer", struck_by("ann"))
}

test "only an officer changes someone else's reply" {
  user = each("ann", "bo", "officer")
  expect may_replace(user, struck_by(user)) == (user != "bo")
}

// Whether Ann may change her reply to this.
fn may_revise(entry: Entry, standing: Standing) -> Bool {
  var reply = copy baskets(40).replies[0]
  reply.revise(entry, standing, Stamp { by: "ann", at: Moment.epoch() })
  may_replace("ann", reply)
}

test "no reply passes items to its own writer, whether or not it's counted" {
  (to, standing) = (each(1, 2), each(Standing.stands, :set_aside, :struck))
  transfers = [Transfer { to: 2, count: 1 }, Transfer { to, count: 5 }]
  passing = reply_by("ann", Figures { transfers })
  expect may_log("ann", Reply { ..passing, standing }) == (to != 1)
  expect may_revise(passing.entry, standing) == (to != 1)
}

// Whether Ann may log both of these in one change.
fn may_log_both(one: Reply, other: Reply) -> Bool {
  is_allowed("ann", db => {
    _ = db.collections.update(2, it => it.replies.append([one, other]))
  })
}

test "no reply repeats another, unless one of them is struck out" {
  (small, large) = (Transfer { to: 2, count: 1 }, Transfer { to: 2, count: 2 })
  standing = each(Standing.stands, :set_aside, :struck)
  one = Reply { ..reply_by("ann", Figures { transfers: [small, large] }), standing: :set_aside }
  var again = reply_by("ann", Figures { transfers: [Transfer { ..large, year: 1931 }, small] })
  (again.standing, again.entry.gist) = (standing, "In other words.")
  expect may_log_both(one, again) == (standing is :struck)
  expect may_log_both(again, one) == (standing is :struck)
  expect may_log("ann", Reply { ..baskets(40).replies[0], standing }) == (standing is :struck)
}

test "replies that differ in their writer, date or any figure aren't repeats, nor those with none" {
  transfer = Transfer { to: 2, count: 1 }
  figures = Figures { transfers: [transfer] }
  one = Reply { ..reply_by("ann", figures), standing: :set_aside }
  entry = each(
    Entry { ..one.entry, institution: 3 },
    Entry { ..one.entry, dated: time.date(Moment.epoch() - 24h) },
    Entry { ..one.entry, figures: Figures { ..figures, held: 1 } },
    Entry { ..one.entry, figures: Figures { ..figures, returned: 1 } },
    Entry { ..one.entry, figures: Figures { transfers: [Transfer { to: 3, count: 1 }] } },
    Entry { ..one.entry, figures: Figures { transfers: [Transfer { to: 2, count: 2 }] } },
    Entry { ..one.entry, figures: Figures { transfers: [transfer, transfer] } },
  )

  expect may_log_both(one, Reply { ..one, entry })
  no_figures = Reply { ..one, entry: Entry { ..one.entry, figures: none }, standing: :stands }
  expect may_log_both(no_figures, no_figures)
}

test "a struck reply can't be restored beside its repeat" {
  var before = sample_state()
  afresh = reply_by("ann", Figures { held: 30 })
  before.collections.put(1, Collection { ..baskets(40), replies: [struck_by("ann"), afresh] })
  expect not is_allowed("ann", before: before, db => {
    _ = db.collections.update(1, it => it.replies[0].revise(afresh.entry, :stands, afresh.logged))
  })
}

test "nothing is given a date that hasn't begun anywhere" {
  // The second day begins at 10:00 UTC, on the far side of the date line.
  (now, dated) = (Moment.epoch() + each(10h - 1ms, 10h), time.date(Moment.epoch() + 24h))
  has_begun = now == Moment.epoch() + 10h
  var reply = copy baskets(40).replies[0]
  reply.entry.dated = dated
  expect has_begun == is_allowed("ann", now: now, db => {
    db.letters.put((1, 2), Letter { ..anns_letter(), dated })
  })

  expect has_begun == is_allowed("ann", now: now, db => {
    _ = db.collections.update(1, it => it.replies.push(reply))
  })

  expect not may_revise(reply.entry, :stands)
}

test "nothing is given a date before 1492" {
  dated = time.Date.parse(each("1491-12-31", "1492-01-01")) else never
  letter = Letter { ..anns_letter(), dated }
  expect is_allowed("ann", db => db.letters.put((1, 2), letter)) == (dated.year == 1492)
  expect may_revise(Entry { ..baskets(40).replies[0].entry, dated }, :stands)
    == (dated.year == 1492)
}

test "no collection is given a year that hasn't begun anywhere" {
  // 1971 begins at 10:00 UTC on the last day of 1970, on the far side of the date line.
  new_year = Moment.epoch() + 24h * 364 + 10h
  (now, id, year) =
    (new_year - each(1ms, 0ms), each(2, 3), each(none, some(1970), some(1971), some(1972)))
  record = Record { ..baskets(5).record, year }
  expect is_allowed("officer", now: now, db => db.collections.put(id, Collection { record }))
    == (year != 1972 and (year != 1971 or now == new_year))
}

// Ann's reply of 1970, whose second transfer has this year.
fn passing_in(year: Int?) -> Reply {
  reply_by("ann", Figures {
    transfers: [Transfer { to: 2, count: 1 }, Transfer { to: 3, count: 1, year }],
  })
}

test "no transfer is given a later year than its reply's, whether or not that's counted" {
  (year, standing) =
    (each(none, some(1969), some(1970)), each(Standing.stands, :set_aside, :struck))
  var reply = Reply { ..passing_in(year), standing }
  reply.entry.dated = time.date(Moment.epoch() - 24h)
  expect may_log("ann", reply) == (year != 1970)
  expect may_revise(reply.entry, standing) == (year != 1970)
}

test "in an older book, a year that hasn't come stops only a correction that keeps it" {
  var before = sample_state()
  (record, reply) = (Record { ..baskets(40).record, year: 2904 }, passing_in(2904))
  before.collections.put(1, Collection { record, replies: [reply] })
  (change, is_right) = each(("standing", true), ("reply", true), ("gist", false), ("title", false))
  expect is_right == is_allowed("officer", before: before, db => {
    stamp = Stamp { by: "officer", at: Moment.epoch() }
    _ = db.collections.update(1, it => match change {
      "standing" => it.replies[0].revise(reply.entry, :struck, stamp)
      "reply" => it.replies.push(reply_by("officer", Figures { held: 1 }))
      "gist" => it.replies[0].revise(Entry { ..reply.entry, gist: "Lost." }, :stands, stamp)
      else => it.record.title = "Mats"
    })
  })
}

test "a letter is only ever struck out or restored" {
  expect not is_allowed("officer", db => db.letters.remove((1, 1)))
  expect not is_allowed("ann", db => db.letters.put((1, 1), Letter { ..anns_letter(), text: "Hi" }))
}

test "a letter is logged by its writer, and changed by them or an officer" {
  (user, struck) = (each("ann", "bo", "officer"), Letter { ..anns_letter(), is_struck: true })
  expect is_allowed(user, db => db.letters.put((1, 2), anns_letter())) == (user == "ann")
  expect is_allowed(user, db => db.letters.put((1, 1), struck)) == (user != "bo")
}

test "only an officer writes or deletes a cultural note" {
  user = each("officer", "ann", "")
  expect is_allowed(user, db => db.notes.put((1, each(1, 2)), a_note("New.")))
    == (user == "officer")
  expect is_allowed(user, db => db.notes.remove((1, 1))) == (user == "officer")
}

test "every institution that's mentioned is in the book" {
  var from_stranger = reply_by("ann", Figures {})
  from_stranger.entry.institution = 9
  expect not may_log("ann", from_stranger)
  expect not is_allowed("officer", db => {
    _ = db.collections.update(2, it => { it.record.first = 9 })
  })

  expect not may_log("ann", reply_by("ann", Figures { transfers: [Transfer { to: 9, count: 1 }] }))
  expect not is_allowed("ann", db => db.letters.put((1, 2), Letter {
    ..anns_letter(),
    institution: 9,
  }))
}

test "every letter and note belongs to a collection" {
  expect not is_allowed("ann", db => db.letters.put((9, 1), anns_letter()))
  expect not is_allowed("officer", db => db.notes.put((9, 1), a_note("New.")))
  expect not is_allowed("officer", db => {
    db.notes.put((2, 1), a_note("New."))
    db.collections.remove(2)
  })
}

// ## Requests

fn stamp_of(user_id: Str) -> Stamp { Stamp { by: user_id, at: Moment.epoch() } }
fn days_ago(days: Int) -> time.Date { time.date(Moment.epoch()).plus_days(-days) else never }

fn request_by(user_id: Str, days: Int = 5) -> Request {
  asking = Asking { institution: 1, count: 20, dated: days_ago(days), text: "Dear colleagues" }
  Request { asking, logged: stamp_of(user_id) }
}

fn event_by(user_id: Str, kind: EventKind, days: Int = 0) -> SavedEvent {
  SavedEvent { event: Event { kind, dated: days_ago(days), words: "" }, logged: stamp_of(user_id) }
}

// There are two requests for 20. The first has a handover of 12, and one of 3 that's struck out.
fn may_edit_requests(user_id: Str, make_edit: fn(edit List<Request>)) -> Bool {
  mistake = SavedEvent { ..event_by("cy", :handover(3)), struck: stamp_of("cy") }
  first = Request { ..request_by("cy"), events: [event_by("cy", :handover(12)), mistake] }
  var collection = Collection { ..baskets(40), requests: [first, request_by("cy")] }
  collection.replies[0].entry.dated = days_ago(10)
  var before = sample_state()
  before.collections.put(1, collection)
  is_allowed(user_id, before: before, db => {
    _ = db.collections.update(1, it => make_edit(edit it.requests))
  })
}

test "only an officer enters or strikes out a request or an event, and in their own name" {
  (user, signer) = (each("officer", "ann"), each("officer", "ann"))
  (may, kind) =
    (user == "officer" and signer == user, each(EventKind.handover(1), :outcome(:agreed)))
  expect may_edit_requests(user, all => all.push(request_by(signer))) == may
  expect may_edit_requests(user, all => all[0].events.push(event_by(signer, kind))) == may
  expect may_edit_requests(user, all => { all[1].struck = stamp_of(signer) }) == may
  expect may_edit_requests(user, all => { all[0].events[0].struck = stamp_of(signer) }) == may
}

test "no request or event is edited, erased or restored" {
  expect not may_edit_requests("officer", all => all.truncate(1))
  expect not may_edit_requests("officer", all => all[0].events.truncate(1))
  expect not may_edit_requests("officer", all => { all[0].asking.count = 21 })
  expect not may_edit_requests("officer", all => { all[0].logged = stamp_of("officer") })
  expect not may_edit_requests("officer", all => { all[0].events[0].event.words = "By van." })
  expect not may_edit_requests("officer", all => { all[0].events[0].logged = stamp_of("officer") })
  expect not may_edit_requests("officer", all => { all[0].events[1].struck = none })
  expect not may_edit_requests("officer", all => { all[0].events[1].struck = stamp_of("officer") })
}

test "handovers come to no more than was asked for or is held, and keep their request standing" {
  extra = each(0, 1)
  expect may_edit_requests(
    "officer",
    all => all[0].events.push(event_by("officer", :handover(8 + extra))),
  ) == (extra == 0)
  expect may_edit_requests(
    "officer",
    all => all[1].events.push(event_by("officer", :handover(18 + extra))),
  ) == (extra == 0)
  expect not may_edit_requests("officer", all => { all[0].struck = stamp_of("officer") })
}

test "a request's date is possible, and so is an event's, which isn't before it" {
  days = each(-1, 0, 5, 6, 200_000)
  expect may_edit_requests("officer", all => all.push(request_by("officer", days: days)))
    == (0 <= days <= 6)
  agreement = event_by("officer", :outcome(:agreed), days: days)
  expect may_edit_requests("officer", all => all[0].events.push(agreement)) == (0 <= days <= 5)
}
