import calls { Edit }
import server/access_test { Customer }
import server/scenarios { anonymous }
import server/two_worlds
import ../share/book { Origin }
import ./collections
import ./helpers/accounts { id_of, joined, signed_in }
import ./helpers/busy_office { busy_office }
import ./helpers/entries { asking_for, baskets, log_reply, reply_from }
import ./helpers/small_books { winter_note }
import ./main { play }
import ./notes
import ./people
import ./search

// This finds each export by itself, and fails if a researcher can use one that isn't listed for
// them below, or if someone who has left can use any. Everyone works on the same book, so all of it
// is `:shared`.
test "each route refuses those who may not use it" with scenarios {
  set_time_limit(5m)
  access_test.run(play, set_up_users, [:shared("/*")])
}

// This plays a scene twice, changing only a secret, and fails if any route then sends an outsider
// something different.
test "only an officer can tell what someone's email address is" with scenarios {
  set_time_limit(5m)
  two_worlds.run(play, worlds => {
    (officer, bo) = (signed_in("officer"), joined("bo"))
    _ = worlds.secretly_either(
      owner: officer,
      outsiders: [bo, anonymous()],
      () => officer.post_call(Server.people.invite("Ann", "ann@example.com", :researcher)),
      () => officer.post_call(Server.people.invite("Ann", "amy@example.com", :researcher)),
    )

    _ = bo.post_call(asking_for(1))  // The test can't make up this one's arguments.
  })
}

test "nothing that a researcher reads or does tells them that there's a cultural note"
    with scenarios {
  set_time_limit(5m)
  two_worlds.run(play, worlds => {
    (officer, ann) = busy_office()
    _ = worlds.secretly(owner: officer, outsiders: [ann, anonymous()], () => {
      officer.post_call(Server.notes.add(1, winter_note))
    })

    _ = ann.post_call(Server.search.find("winter"))

    // A later row's number would show it, if notes were counted with the rest.
    log_reply(ann, officer.send(Server.collections.add(baskets)), reply_from("Harlow Museum"))
  })
}

const open_to_visitors = """
  /_calls/account/join /_calls/account/sign_in /_calls/reset/* /_calls/session /_calls/sign_out
  """

const open_to_researchers = """
  /_calls/account/* /_calls/institutions/* /_calls/collections/list /_calls/collections/open
  /_calls/holdings/* /_calls/leads/* /_calls/letters/* /_calls/replies/* /_calls/search/*
  """

// This is called for each of two researchers, on one server.
fn set_up_users(name: Str) -> Customer {
  (researcher, signed_out, officer) = (joined(name), joined("old-{name}"), signed_in("officer"))
  expect signed_out.post("/_calls/sign_out", "").status() == 204
  leaver = joined("left-{name}", :officer)
  officer.send(Server.people.set_disabled(id_of(officer, "left-{name}"), true))
  origin = Origin { ..baskets, year: 1904 }
  id = officer.send(Server.collections.add(origin))
  _ = officer.send(Server.collections.correct(id, Edit.of(origin, Origin { ..origin, year: 1905 })))
  officer.send(Server.notes.add(id, "A note for {name}"))
  log_reply(researcher, id, reply_from(baskets.first_institution, held: 30, passed: [("Kell", 1)]))
  _ = officer.send(asking_for(20, id: id))
  Customer {
    people: [copy researcher],
    staff: [officer],
    staff_only: [
      "/_calls/people/*", "/_calls/notes/*", "/_calls/collections/add",
      "/_calls/collections/correct", "/_calls/collections/remove", "/_calls/requests/*",
    ],
    refused: [
      (researcher, "/_calls/* except {open_to_visitors} {open_to_researchers}"),
      (signed_out, "/_calls/* except {open_to_visitors}"),
      (leaver, "/_calls/* except {open_to_visitors}"),
    ],
  }
}
