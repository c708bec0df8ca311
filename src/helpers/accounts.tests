// Gets a scene its people. Each one's address is their name at example.com.
import calls { ExportCall }
import test_tabs { BrowserTab }
import server/scenarios {
  Checkpoint, TestClient, anonymous, as_user, becomes_true, checkpoint, last_as_reply,
}
import ../account
import ../people
import ../reset
import ../roles { Role }

// The settings in `play` add an officer, who is `signed_in("officer")`.
//
// `Server.FILE.NAME(…)` makes the call that the page would. A client's `send` sends it and returns
// the result, or fails as it would on the page. `post_call` returns the whole reply.
pub fn signed_in(name: Str) -> TestClient {
  signing_in = Server.account.sign_in("{name}@example.com", "a-password")
  as_user(name).with_login(anonymous().post_call(signing_in))
}

pub fn sign_in_by_form(tab: BrowserTab, name: Str, password: Str) {
  tab.type("Email", "{name}@example.com")
  tab.type("Password", password)
  tab.click("Sign in")
}

// Someone who has accepted the first officer's invitation, and signed in.
pub fn joined(name: Str, role: Role = :researcher) -> TestClient {
  expect accepts(invite(signed_in("officer"), name, role))
  signed_in(name)
}

// Returns the code in the link that they're mailed.
pub fn invite(sender: TestClient, name: Str, role: Role = :researcher) -> Text {
  since = checkpoint()
  sender.send(Server.people.invite(name, "{name}@example.com", role))
  mailed_code(name, since)
}

// Uses a link, and returns whether it set a password.
pub fn accepts(code: Str) -> Bool {
  anonymous().send(Server.reset.set_password(code, "a-password")) catch e {
    expect e.kind is :invalid
    return false
  }

  true
}

// The newest mail to them starts with a link, which ends in the code.
pub fn mailed_code(name: Str, since: Checkpoint) -> Text {
  to_them: Text = "MAIL {name.lower_ascii()}@example.com"
  expect becomes_true(20s, () => not since.outgoing_calls(to_them).is_empty())
  link = copy last_as_reply(since.outgoing_calls(to_them)).body.lines()[0]
  Text(link.cut('#').1 else panic("the mail has no link"))
}

pub fn id_of(officer: TestClient, name: Str) -> Text {
  everyone = officer.send(Server.people.list())
  copy (everyone.first_where(it => it.email == "{name}@example.com") else panic("not listed")).id
}

// Everyone at People, including those who are only invited.
pub fn people_listed(officer: TestClient) -> List<Text> {
  officer.send(Server.people.list()).map(it => it.email.trim_suffix("@example.com"))
}

pub type Leaving = disabled | demoted

pub table leave(how: Leaving, id: Str) -> ExportCall<()> {
  :disabled | _ => Server.people.set_disabled(id, true)
  :demoted  | _ => Server.people.set_role(id, :researcher)
}
