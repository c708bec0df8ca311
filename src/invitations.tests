// What becomes of an officer's invitations when they're disabled or made a researcher.
import calls { ExportCall }
import server/scenarios { TestClient, anonymous, checkpoint, kill, start }
import ./account { mailed_code, signed_in }
import ./main { play }
import ./people { invited }
import ./reset
import ./roles { Role }

with scenarios

// Returns the code in the link that they're mailed.
pub fn invite(sender: TestClient, name: Str, role: Role = :researcher) -> Text {
  since = checkpoint()
  sender.send(Server.people.invite(name, "{name}@example.com", role))
  mailed_code(name, since)
}

// Uses a link, and returns whether it set a password.
pub fn accepts(code: Str) -> Bool {
  anonymous().send(Server.reset.set_password(code, "a-password")) catch e {
    expect e.kind is :invalid
    return false
  }

  true
}

pub fn listed(officer: TestClient) -> List<Text> {
  officer.send(Server.people.list()).map(it => it.email.trim_suffix("@example.com"))
}

pub type Leaving = disabled | demoted

pub table leave(how: Leaving, id: Str) -> ExportCall<()> {
  :disabled | _ => Server.people.set_disabled(id, true)
  :demoted  | _ => Server.people.set_role(id, :researcher)
}

table restore(how: Leaving, id: Str) -> ExportCall<()> {
  :disabled | _ => Server.people.set_disabled(id, false)
  :demoted  | _ => Server.people.set_role(id, :officer)
}

test "an officer's invitations end when she leaves, and don't come back with her" {
  how = each(Leaving.disabled, :demoted)
  play(() => {
    (marie, (zoe, zoe_id)) = (signed_in("officer"), invited("zoe", :officer))
    (pat, sam, lee) = (invite(zoe, "pat", :officer), invite(zoe, "sam"), invite(marie, "lee"))
    kill()
    start([])
    marie.send(leave(how, zoe_id))
    expect not accepts(pat) and not accepts(sam)
    expect listed(marie) == ["officer", "zoe", "lee"]

    marie.send(restore(how, zoe_id))
    expect not accepts(pat) and not accepts(sam) and accepts(lee)
    afresh = invite(marie, "pat", :officer)
    expect not accepts(pat) and accepts(afresh)
  })
}

test "those who have joined stay, and so does an invitation that another officer has sent again" {
  (how, role) = (each(Leaving.disabled, :demoted), each(Role.researcher, :officer))
  play(() => {
    (marie, (zoe, zoe_id)) = (signed_in("officer"), invited("zoe", :officer))
    expect accepts(invite(zoe, "pat", role))
    (from_zoe, from_marie) = (invite(zoe, "sam", role), invite(marie, "sam", role))
    marie.send(leave(how, zoe_id))
    expect signed_in("pat").send(Server.account.me()).name == "pat"
    expect not accepts(from_zoe) and accepts(from_marie)
  })
}
