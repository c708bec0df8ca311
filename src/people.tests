import calls { Edit }
import tasks
import test_tabs { open_tab }
import server/scenarios { TestClient, anonymous, checkpoint, kill, start }
import ./account { mailed_code, signed_in }
import ./main { play }
import ./people
import ./reset
import ./roles { Role }

// Returns someone whom the officer has invited, and their account's id.
pub fn invited(name: Str, role: Role = :researcher) -> (TestClient, Text) {
  (officer, since) = (signed_in("officer"), checkpoint())
  officer.send(Server.people.invite(name, "{name}@example.com", role))
  anonymous().send(Server.reset.set_password(mailed_code(name, since), "a-password"))
  (signed_in(name), id_of(officer, name))
}

pub fn id_of(officer: TestClient, name: Str) -> Text {
  everyone = officer.send(Server.people.list())
  copy (everyone.first_where(it => it.email == "{name}@example.com") else panic("not listed")).id
}

test "an officer invites another, demotes them, and disables them" with scenarios, test_tabs {
  play(() => {
    (office, since) = (signed_in("officer").open_tab("/"), checkpoint())
    office.click("People")
    office.type("Their name", "ann")
    office.type("Their email", "ann@example.com")
    office.type("Their role", "officer")
    office.click("Invite")
    anonymous().send(Server.reset.set_password(mailed_code("ann", since), "a-password"))

    ann = signed_in("ann")
    expect ann.send(Server.people.list()).size == 2
    office.click("Make ann@example.com researcher")
    expect ann.send(Server.people.list()) fails e and e.kind is :forbidden
    office.click("Disable ann@example.com")
    expect ann.send(Server.people.list()) fails e and e.kind is :signed_out
  })
}

test "a researcher can't invite anyone, give a role or disable an account" with scenarios {
  play(() => {
    ((ann, ann_id), (_, bo_id)) = (invited("ann"), invited("bo"))
    inviting = Server.people.invite("cy", "cy@example.com", :researcher)
    expect ann.send(inviting) fails e and e.kind is :forbidden
    expect ann.send(Server.people.set_role(ann_id, :officer)) fails e and e.kind is :forbidden
    expect ann.send(Server.people.set_disabled(bo_id, true)) fails e and e.kind is :forbidden
  })
}

test "an officer can disable another, even the first, but not themselves" with scenarios {
  play(() => {
    ((ann, ann_id), first) = (invited("ann", :officer), signed_in("officer"))
    ann.send(Server.people.set_disabled(id_of(ann, "officer"), true))
    expect first.send(Server.people.list()) fails e and e.kind is :signed_out
    expect ann.send(Server.people.set_disabled(ann_id, true)) fails e and e.kind is :forbidden
  })
}

test "a name that's taken is refused, unless it's one's own" with scenarios {
  play(() => {
    ((ann, _), officer) = (invited("ann"), signed_in("officer"))
    officer.send(Server.people.invite("Bo", "bo@example.com", :researcher))
    taken = each("Preservation Officer", " preservation\u{a0}officer", "BO")
    refusal = "Someone else has that name. Add an initial, or something else to tell the two apart."
    expect ann.send(Server.account.rename(Edit.of("ann", taken))) fails e and e.message == refusal
    expect officer.send(Server.people.invite(taken, "cy@example.com", :researcher)) fails e
      and e.message == refusal
    expect ann.send(Server.account.rename(Edit.of("ann", "Ann"))) == "Ann"
    officer.send(Server.people.invite("Bo", "bo@example.com", :officer))
    expect officer.send(Server.people.list()).map(it => it.name)
      == ["Preservation Officer", "Ann", "Bo"]
  })
}

test "of two people who take one name at once, one gets it" with scenarios {
  play(() => {
    was: List<Text> = ["ann", "bo"]
    clients = was.map(name => invited(name).0)
    simulate(only: [], () => {
      answers = tasks.map_index(2, i => {
        clients[i].post_call(Server.account.rename(Edit.of(was[i], "Sam")))
      })

      expect answers.map(it => it.status()).sorted() == [200, 400]
    })
  })
}

test "a new ADMIN_EMAIL adds an officer, though the first has kept the name that it gave"
    with scenarios {
  play(() => {
    kill()
    start(["ADMIN_EMAIL=successor@example.com"])
    expect signed_in("successor").send(Server.people.list()).map(it => it.name)
      == ["Preservation Officer", "Preservation Officer 2"]
  })
}
