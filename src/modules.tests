import test_tabs { css }
import server/scenarios
import ./account { joined, signed_in }
import ./main { play }

with scenarios

test "a lead adds a module, and is told about each mistake" with test_tabs {
  play(() => {
    lead = signed_in("lead")
    _ = lead.send(Server.modules.add(Settings { name: "parser" }))
    tab = lead.open_tab("/")
    tab.click("Add a module")
    tab.type("Name", " Parser ")
    tab.type("Minimum maintainers", "0")
    tab.click("Add module")
    expect tab.is_visible("Choose a number from 1 to 20.")
    tab.type("Minimum maintainers", "3")
    tab.click("Add module")
    expect tab.is_visible("There's already a module with that name.")
    tab.type("Name", " codec ")
    tab.click("Add module")
    tab.visit("/")
    expect tab.texts(css(".module-card h3")) == ["codec", "parser"]
  })
}

test "a contributor isn't offered a new module, and is refused one" with test_tabs {
  play(() => {
    ann = joined("ann")
    expect not ann.open_tab("/").is_visible("Add a module")
    expect ann.send(Server.modules.add(Settings { name: "parser" })) fails e
      and e.kind is :forbidden
      and e.message == "You don't have permission to do that."
  })
}
