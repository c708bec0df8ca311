// Small books for a scene to start from. In each, the first collection is Baskets.
import calls { Edit, Seen }
import server/scenarios { TestClient }
import ../../share/book { Origin }
import ../../share/reply_form { ReplyForm }
import ../../share/request { Asking, RequestVersion }
import ../collections
import ../notes
import ../replies
import ../requests
import ./accounts { joined, signed_in }
import ./calendar { day, set_date }
import ./entries {
  add_baskets, asking_for, baskets, correcting, hand_over, harlow, harlow_id, kell, log_letter,
  log_reply, reply_from,
}

// An office on 8 January 2027, with one collection: Baskets. Ben has logged that Harlow Museum
// holds 30 of the 40, and passed 10 to Kell College. Returns the officer, Ann and Ben.
pub fn new_office() -> (TestClient, TestClient, TestClient) {
  set_date("2027-01-08")
  (officer, ann, ben) = (signed_in("officer"), joined("ann"), joined("ben"))
  reply = reply_from(harlow, held: 30, passed: [(kell, 10)], dated: "2026-03-01")
  log_reply(ben, add_baskets(officer), reply)
  (officer, ann, ben)
}

pub const winter_note = "These are only handled in winter."

// The same, with a cultural note on Baskets. Returns the officer and Ben.
pub fn office_with_note() -> (TestClient, TestClient) {
  (officer, _, ben) = new_office()
  officer.send(Server.notes.add(1, winter_note))
  (officer, ben)
}

// Harlow was asked for 20 on 1 June, and handed over 12 on 1 September. Returns the officer and
// Ben.
pub fn after_handover() -> (TestClient, TestClient) {
  (officer, ben) = office_with_note()
  _ = officer.send(asking_for(20))
  hand_over(officer, 12)
  (officer, ben)
}

// How a refusal names that handover.
pub const the_handover = "the handover of 12 on 2026-09-01 (request no. 1)"

// Ben corrects how many reply no. 1 says are held.
pub fn correct_held(ben: TestClient, held: Int) {
  [was, now] = [30, held].map(
    it => reply_from(harlow, held: it, passed: [(kell, 10)], dated: "2026-03-01")
  ) else never
  _ = ben.send(correcting(1, was, now))
}

// ## A loan

// Harlow holds 30 and lent 10 to Kell, which sent them back. Returns whoever logged that.
pub fn log_loan() -> TestClient {
  (ann, id) = (joined("ann"), add_baskets(signed_in("officer")))
  log_reply(ann, id, reply_from(harlow, held: 30, passed: [("Kell", 10)]))
  log_reply(ann, id, reply_from("Kell", passed: [(harlow, 10)]))
  ann
}

// ## Something to search

// A book with Baskets and Masks, on 9 January 2027. Returns the officer and Ben.
pub fn baskets_and_masks() -> (TestClient, TestClient) {
  set_date("2027-01-09")
  (officer, ben) = (signed_in("officer"), joined("ben"))
  for origin in [
    Origin { ..baskets, source: "Whitcomb's ledger, lot 1904.17" },
    Origin { title: "Masks", count: 10, first_institution: kell },
  ] {
    _ = officer.send(Server.collections.add(origin))
  }

  log_letter(ben, 1, harlow, "2026-02-01", text: "Do you hold lot 1904.17?")
  log_reply(ben, 1, ReplyForm {
    ..reply_from(harlow, held: 30, passed: [(kell, 10)], dated: "2026-03-01"),
    gist: "Lot 1904.17 is in storage. Ten of 1904.17 went in exchange.",
  })

  text = "Please send twenty baskets home."
  asking = Asking { institution: harlow_id, count: 20, dated: day("2026-06-01"), text }
  seen =
    Seen.of(RequestVersion { number: officer.send(Server.requests.make(1, asking)), revision: 0 })
  officer.send(
    Server.requests.record_handover(1, seen, 12, day("2026-09-01"), "Two crates, by courier.")
  )
  log_reply(ben, 2, kells_reply(on_the_shelf))
  (officer, ben)
}

const on_the_shelf = "Our Völkerkunde shelf has a tag marked 1904.17."

fn kells_reply(gist: Str) -> ReplyForm {
  ReplyForm { from: kell, dated: day("2026-04-01"), gist, figures: none }
}

pub fn correct_kells_reply(ben: TestClient, gist: Str) {
  _ = ben.send(Server.replies.correct(2, 1, Edit.of(kells_reply(on_the_shelf), kells_reply(gist))))
}

// A cultural note for a scene to add, which a search for the lot would find.
pub const lot_note = "Lot 1904.17 is only handled in winter."
