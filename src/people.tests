import calls { Edit }
import tasks
import test_tabs { css, open_tab }
import server/scenarios { checkpoint, kill, start }
import ./collections
import ./helpers/accounts { accepts, id_of, joined, mailed_code, signed_in }
import ./helpers/busy_office { busy_office }
import ./helpers/small_books { new_office }
import ./main { play }
import ./people

test "an officer invites another, demotes them, and disables them" with scenarios, test_tabs {
  play(() => {
    (office, since) = (signed_in("officer").open_tab("/"), checkpoint())
    office.click("People")
    office.type("Their name", "ann")
    office.type("Their email", "ann@example.com")
    office.type("Their role", "officer")
    office.click("Invite")
    expect accepts(mailed_code("ann", since))

    ann = signed_in("ann")
    expect ann.send(Server.people.list()).size == 2
    office.click("Make ann@example.com researcher")
    expect ann.send(Server.people.list()) fails e and e.kind is :forbidden
    office.click("Disable ann@example.com")
    expect ann.send(Server.people.list()) fails e and e.kind is :signed_out
  })
}

test "an officer is warned before making another, and can think better of it"
    with scenarios, test_tabs {
  play(() => {
    (officer, _, ben) = new_office()
    tab = officer.open_tab("/people")
    for (button, is_officer) in [("Cancel", false), ("Appoint", true)] {
      tab.click("Make ben@example.com officer")
      expect tab.has_text(css("dialog"), "An officer reads every cultural note")
      tab.click(button)
      expect ben.send(Server.account.me()).is_officer == is_officer
    }
  })
}

test "a researcher can't invite anyone, give a role or disable an account" with scenarios {
  play(() => {
    (ann, _, officer) = (joined("ann"), joined("bo"), signed_in("officer"))
    (ann_id, bo_id) = (id_of(officer, "ann"), id_of(officer, "bo"))
    inviting = Server.people.invite("cy", "cy@example.com", :researcher)
    expect ann.send(inviting) fails e and e.kind is :forbidden
    expect ann.send(Server.people.set_role(ann_id, :officer)) fails e and e.kind is :forbidden
    expect ann.send(Server.people.set_disabled(bo_id, true)) fails e and e.kind is :forbidden
  })
}

test "an officer can disable another, even the first, but not themselves" with scenarios {
  play(() => {
    (ann, first) = (joined("ann", :officer), signed_in("officer"))
    ann.send(Server.people.set_disabled(id_of(ann, "officer"), true))
    expect first.send(Server.people.list()) fails e and e.kind is :signed_out
    own_id = id_of(ann, "ann")
    expect ann.send(Server.people.set_disabled(own_id, true)) fails e and e.kind is :forbidden
  })
}

test "a name that's taken is refused, unless it's one's own" with scenarios {
  play(() => {
    (ann, officer) = (joined("ann"), signed_in("officer"))
    officer.send(Server.people.invite("Bo", "bo@example.com", :researcher))
    taken = each("Preservation Officer", " preservation\u{a0}officer", "BO")
    refusal = "Someone else has that name. Add an initial, or something else to tell the two apart."
    expect ann.send(Server.account.rename(Edit.of("ann", taken))) fails e and e.message == refusal
    expect officer.send(Server.people.invite(taken, "cy@example.com", :researcher)) fails e
      and e.message == refusal
    expect ann.send(Server.account.rename(Edit.of("ann", "Ann"))) == "Ann"
    officer.send(Server.people.invite("Bo", "bo@example.com", :officer))
    expect officer.send(Server.people.list()).map(it => it.name)
      == ["Preservation Officer", "Ann", "Bo"]
  })
}

test "a researcher can't have the book say that the officer logged their replies" with scenarios {
  play(() => {
    (officer, ann) = busy_office()
    _ = ann.post_call(Server.account.rename(Edit.of("Ann Redfern", "Marie Tallis")))
    expect officer.send(Server.collections.open(1)).replies[0].logged.name == "Ann Redfern"
  })
}

test "of two people who take one name at once, one gets it" with scenarios {
  play(() => {
    was: List<Text> = ["ann", "bo"]
    clients = was.map(name => joined(name))
    simulate(only: [], () => {
      answers = tasks.map_index(2, i => {
        clients[i].post_call(Server.account.rename(Edit.of(was[i], "Sam")))
      })

      expect answers.map(it => it.status()).sorted() == [200, 400]
    })
  })
}

test "a new ADMIN_EMAIL adds an officer, though the first has kept the name that it gave"
    with scenarios {
  play(() => {
    kill()
    start(["ADMIN_EMAIL=successor@example.com"])
    expect signed_in("successor").send(Server.people.list()).map(it => it.name)
      == ["Preservation Officer", "Preservation Officer 2"]
  })
}
