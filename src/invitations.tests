// What becomes of an officer's invitations when they're disabled or made a researcher.
import calls { ExportCall }
import random
import tasks
import server/scenarios { kill, start, wait }
import ./account
import ./helpers/accounts {
  Leaving, accepts, id_of, invite, joined, leave, people_listed, signed_in,
}
import ./main { play }
import ./people
import ./roles { Role }

with scenarios

table restore(how: Leaving, id: Str) -> ExportCall<()> {
  :disabled | _ => Server.people.set_disabled(id, false)
  :demoted  | _ => Server.people.set_role(id, :officer)
}

test "an officer's invitations end when she leaves, and don't come back with her" {
  how = each(Leaving.disabled, :demoted)
  play(() => {
    (marie, zoe) = (signed_in("officer"), joined("zoe", :officer))
    zoe_id = id_of(marie, "zoe")
    (pat, sam, lee) = (invite(zoe, "pat", :officer), invite(zoe, "sam"), invite(marie, "lee"))
    kill()
    start([])
    marie.send(leave(how, zoe_id))
    expect not accepts(pat) and not accepts(sam)
    expect people_listed(marie) == ["officer", "zoe", "lee"]

    marie.send(restore(how, zoe_id))
    expect not accepts(pat) and not accepts(sam) and accepts(lee)
    afresh = invite(marie, "pat", :officer)
    expect not accepts(pat) and accepts(afresh)
  })
}

test "those who have joined stay, and so does an invitation that another officer has sent again" {
  (how, role) = (each(Leaving.disabled, :demoted), each(Role.researcher, :officer))
  play(() => {
    (marie, zoe) = (signed_in("officer"), joined("zoe", :officer))
    zoe_id = id_of(marie, "zoe")
    expect accepts(invite(zoe, "pat", role))
    (from_zoe, from_marie) = (invite(zoe, "sam", role), invite(marie, "sam", role))
    marie.send(leave(how, zoe_id))
    expect signed_in("pat").send(Server.account.me()).name == "pat"
    expect not accepts(from_zoe) and accepts(from_marie)
  })
}

test "an invitation that's sent just as its sender leaves doesn't outlast her" {
  how = each(Leaving.disabled, :demoted)
  play(() => {
    (marie, zoe) = (signed_in("officer"), joined("zoe", :officer))
    zoe_id = id_of(marie, "zoe")
    simulate(only: [], () => {
      _ = tasks.map_index(2, i => match i {
        0 => zoe.post_call(Server.people.invite("pat", "pat@example.com", :officer))
        else => marie.post_call(leave(how, zoe_id))
      })

      expect people_listed(marie) == ["officer", "zoe"]
    })
  })
}

// ## Any run of changes to people

data Account {
  name: Text,
  role: Role,
  is_disabled: Bool = false,
  sender: Text? = none,  // This is none once they've joined.
  link: Text? = none,    // the one that should work
}

fn Account.serves(self) -> Bool { @role is :officer and not @is_disabled and @sender is none }

// An officer who is serving does something to someone else, who may not be listed yet.
fn change_anyone(edit rng: random.Rng, edit accounts: List<Account>, edit links: List<Text>) {
  officers = accounts.filter(it => it.serves()).map(it => it.name)
  (by, name) = (officers[rng.below(officers.size)], "p{rng.below(7)}")
  if by == name { return }
  (officer, role) = (signed_in(by), if rng.below(4) == 0 { Role.researcher } else { :officer })
  at = accounts.find_where(it => it.name == name) else {
    accounts.push(Account { name, role, sender: by, link: invite(officer, name, role) })
    links.push(accounts.last()?.link else never)
    return
  }

  id = id_of(officer, name)
  edit account = accounts[at]
  match rng.below(4) {
    0 => {
      account.is_disabled = not account.is_disabled
      account.link = none
      officer.send(Server.people.set_disabled(id, account.is_disabled))
    }
    1 if account.sender is not none and not account.is_disabled => {
      account = Account { name, role, sender: by, link: invite(officer, name, role) }
      links.push(account.link else never)
    }
    2 if account.link is some(link) => {
      expect accepts(link)
      (account.sender, account.link) = (none, none)
    }
    else => {
      account.role = if rng.below(2) == 0 { :researcher } else { :officer }
      officer.send(Server.people.set_role(id, account.role))
    }
  }
}

test "an invitation lasts just as long as its last sender serves as an officer without a break" {
  set_time_limit(3m)
  seed = each(0..6)
  play(() => {
    var rng = random.new(seed), links = List<Text>()
    var accounts: List<Account> = [Account { name: "officer", role: :officer }]
    for _ in 0..120 {
      change_anyone(edit rng, edit accounts, edit links)
      serving = accounts.filter(it => it.serves()).map(it => it.name)
      accounts.retain(it => serving.has(it.sender else "officer"))
      expect people_listed(signed_in("officer")) == accounts.map(it => it.name)
      wait(5m)  // This keeps within the limits on signing in and on trying links.
    }

    for link in links {
      expect accepts(link) == accounts.any(it => it.link == link)
      wait(5m)
    }
  })
}
