// The record of each institution's renamings, and where it's shown.
import test_tabs { css }
import server/scenarios { TestClient, kill, start }
import ./collections { balance }
import ./institutions { rename }
import ./main { play }
import ./office { new_office }

with scenarios

const harlow = "Harlow Museum"

// The renamings that a collection's Correspondence lists.
fn listed_in(reader: TestClient, id: Int) -> List<Text> {
  reader.open_tab("/collections/{id}?tab=correspondence").texts(css(".renamings li"))
}

test "everyone sees who renamed an institution and when, even after a restart" with test_tabs {
  is_restarted = each(false, true)
  play(() => {
    (officer, ann, ben) = new_office()
    rename(ann, 1, harlow, "Orrin Gallery")
    if is_restarted {
      kill()
      start([])
    }

    expect balance(ben.open_tab("/collections/1")) == ["0", "30", "10", "40"]
    for reader in [officer, ben] {
      expect listed_in(reader, 1)
        == ["“Harlow Museum” was renamed “Orrin Gallery” by ann on Jan 8, 2027."]
    }
  })
}
