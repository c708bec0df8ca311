// A button that takes a row away or changes it leaves another button under the pointer.
import test_tabs { BrowserTab }
import server/scenarios
import ./helpers/busy_office { busy_office }
import ./main { play }
import ./people

with scenarios

// What the officer's screen shows after this.
fn screen_after(address: Str, press: fn(BrowserTab)) -> Text {
  var screen = ""
  play(() => {
    (officer, _) = busy_office()
    for name in ["bo", "cy"] {
      officer.send(Server.people.invite(name, "{name}@example.com", :researcher))
    }

    tab = officer.open_tab(address)
    press(tab)
    screen = tab.screen()
  })

  screen
}

test "a double click on a row's button does what one click does" with test_tabs {
  set_time_limit(3m)
  (address, button) = each(
    ("/collections/1/replies/1", "Remove transfer 1"),
    ("/collections/1/replies/1", "Remove transfer 2"),
    ("/collections/1/replies/1", "Remove transfer 3"),
    ("/collections/1?tab=correspondence", "Set aside no. 5"),
    ("/collections/1?tab=correspondence", "Strike out no. 5"),
    ("/collections/1?tab=correspondence", "Strike out letter 1"),
    ("/people", "Disable ann@example.com"),
    ("/people", "Delete bo@example.com"),
  )

  expect screen_after(address, tab => tab.double_click(button))
    == screen_after(address, tab => tab.click(button))
}
