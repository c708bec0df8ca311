import test_tabs { css }
import server/scenarios
import ./account { joined }
import ./main { play }

with scenarios

test "two institutions can't share a name, however it's typed" {
  play(() => {
    ann = joined("ann")
    _ = ann.send(Server.institutions.add(Institution { name: "Musée Lorrain" }))
    other = ann.send(Server.institutions.add(Institution { name: "Harlow Museum" }))
    same = Institution { name: " MUSÉE lorrain " }
    refusal = "The book already has an institution with that name."
    expect ann.send(Server.institutions.add(same)) fails e and e.message == refusal
    renaming = Edit.of(Institution { name: "Harlow Museum" }, same)
    expect ann.send(Server.institutions.update(other, renaming)) fails e and e.message == refusal
  })
}

test "a researcher adds an institution, and corrects it" with test_tabs {
  play(() => {
    tab = joined("ann").open_tab("/institutions")
    tab.click("Add an institution")
    tab.type("Name", "Harlow museum")
    tab.click("Save")
    tab.click("Edit Harlow museum")
    tab.type("Name", "Harlow Museum")
    tab.type("Place", "Chicago")
    tab.click("Save")
    expect tab.texts(css("tbody td")) == ["Harlow Museum", "Chicago", "Edit"]
  })
}
