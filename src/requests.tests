// Each scene starts on 8 January 2027. Harlow holds 30 of the 40 Baskets, and passed 10 to Kell.
import calls { ExportCall }
import tasks
import server/scenarios { TestClient }
import ./leads
import ./main { play }
import ./notes
import ./office { new_office }
import ./people { invited }
import ./replies { day, totals }
import ./requests

with scenarios

pub const harlow = "Harlow Museum"
pub const harlow_id = 1
pub const kell_id = 2

// Returns the officer and Ben.
pub fn office_with_note() -> (TestClient, TestClient) {
  (officer, _, ben) = new_office()
  officer.send(Server.notes.add(1, "These are only handled in winter."))
  (officer, ben)
}

pub fn asking_for(
  count: Int,
  from: Int = harlow_id,
  dated: Str = "2026-06-01",
  id: Int = 1,
) -> ExportCall<Int> {
  Server.requests.make(id, Asking {
    institution: from,
    count,
    dated: day(dated),
    text: "Please send them home.",
  })
}

// What's held, returned and unexplained.
pub fn figures(reader: TestClient, id: Int = 1) -> Text {
  (returned, held, unexplained) = totals(reader, id)
  "{held} / {returned} / {unexplained}"
}

test "a request is saved for everyone to read, and changes no figure and no lead" {
  play(() => {
    (officer, ben) = office_with_note()
    to_write = ben.send(Server.leads.in_all())
    expect officer.send(asking_for(20)) == 1
    expect figures(ben) == "30 / 0 / 10" and ben.send(Server.leads.in_all()) == to_write
    expect ben.send(Server.collections.open(1)).requests
        .map(it => (it.asking.count, it.logged.name))
      == [(20, "Preservation Officer")]
  })
}

test "only an officer asks, and for no more than is held and not yet asked for" {
  play(() => {
    (officer, ben) = office_with_note()
    _ = officer.send(asking_for(20))
    expect officer.send(asking_for(11)) fails e
      and e.message
        == "That's more than is left to ask for. Harlow Museum holds 30, with 20 outstanding."
    expect officer.send(asking_for(1, from: kell_id)) fails e and e.field == "count"
    expect officer.send(asking_for(1, from: 3)) fails e and e.kind is :not_found
    expect ben.send(asking_for(1)) fails e and e.kind is :forbidden
    for dated in ["1491-12-31", "2027-01-09"] {
      expect officer.send(asking_for(1, dated: dated)) fails e and e.field == "dated"
    }

    expect officer.send(asking_for(10)) == 2
  })
}

test "of two officers who ask for the same items at once, one does" {
  play(() => {
    officers = [office_with_note().0, invited("cy", :officer).0]
    simulate(only: [], () => {
      answers = tasks.map_index(2, i => officers[i].post_call(asking_for(20)))
      expect answers.map(it => it.status()).sorted() == [200, 400]
    })
  })
}
