import test_tabs { css, open_tab }
import server/scenarios { anonymous, becomes_true, checkpoint, wait }
import ./helpers/accounts { id_of, joined, sign_in_by_form, signed_in }
import ./helpers/small_books { new_office }
import ./main { play }
import ./people

test "signing in takes the right password, which its owner can change" with scenarios, test_tabs {
  play(() => {
    (_, tab) = (joined("ann"), open_tab("/"))
    sign_in_by_form(tab, "ann", "a-wrong-one")
    expect tab.is_visible("Those details don't match an account.")
    sign_in_by_form(tab, "ann", "a-password")
    tab.visit("/account")
    tab.type("Current password", "a-password")
    tab.type("New password", "another-password")
    tab.click("Change password")
    expect tab.is_visible("Your password has been changed.")
  })
}

test "someone changes the name that the book shows for them" with scenarios, test_tabs {
  play(() => {
    tab = signed_in("officer").open_tab("/account")
    tab.type("Your name", "Marie Tallis")
    tab.click("Change name")
    expect tab.is_visible("Marie Tallis")
  })
}

test "a visitor can only sign in, and a sign-up is refused without any mail"
    with scenarios, test_tabs {
  code = each(none, some("k7qm-2x9d-ht4b"))
  play(() => {
    _ = new_office()
    expect open_tab("/").texts(css("button")) == ["Sign in"]

    since = checkpoint()
    joining = Server.account.join("Cy", "cy@example.com", "a-password", code)
    expect anonymous().send(joining) fails e
      and e.kind is :forbidden
      and e.message == "You need an invitation to join."
    by_hand = `{"name": "Cy", "email": "cy@example.com", "password": "a-password"}`
    expect anonymous().post("/_calls/account/join", by_hand).contains("You need an invitation")
    wait(1m)
    expect since.outgoing_calls("MAIL cy@example.com").is_empty()
    expect anonymous().send(Server.account.sign_in("cy@example.com", "a-password")) fails _
  })
}

test "someone whose session ends signs in over their form, and has their words back"
    with scenarios, test_tabs {
  play(() => {
    (officer, _, ben) = new_office()
    tab = ben.open_tab("/collections/1/reply?from=2")
    tab.type("What it says", "All ten are here.")
    officer.send(Server.people.set_disabled(id_of(officer, "ben"), true))
    expect becomes_true(30s, () => tab.is_visible("Your session has ended."))
    expect not tab.is_visible("What it says")

    officer.send(Server.people.set_disabled(id_of(officer, "ben"), false))
    sign_in_by_form(tab, "ben", "a-password")
    expect not tab.is_visible("Your session has ended.") and tab.is_visible("What it says")
    expect tab.value("What it says") == "All ten are here."
  })
}
