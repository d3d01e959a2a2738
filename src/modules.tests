import test_tabs { css }
import server/scenarios
import ./account { joined, signed_in }
import ./main { play }
import ./people { invited }
import ./roster

with scenarios

test "a lead adds a module, and is told about each mistake" with test_tabs {
  play(() => {
    lead = signed_in("lead")
    _ = lead.send(Server.modules.add(Settings { name: "parser" }))
    tab = lead.open_tab("/")
    tab.click("Add a module")
    tab.type("Name", " Parser ")
    tab.type("Minimum maintainers", "0")
    tab.click("Add module")
    expect tab.is_visible("Choose a number from 1 to 20.")
    tab.type("Minimum maintainers", "3")
    tab.click("Add module")
    expect tab.is_visible("There's already a module with that name.")
    tab.type("Name", " codec ")
    tab.click("Add module")
    tab.visit("/")
    expect tab.texts(css(".module-card h3")) == ["codec", "parser"]
  })
}

test "a contributor isn't offered a new module, and is refused one" with test_tabs {
  play(() => {
    ann = joined("ann")
    expect not ann.open_tab("/").is_visible("Add a module")
    expect ann.send(Server.modules.add(Settings { name: "parser" })) fails e
      and e.kind is :forbidden
      and e.message == "You don't have permission to do that."
  })
}

test "one lead's settings don't overwrite another's" with test_tabs {
  play(() => {
    (lead, (ann, _)) = (signed_in("lead"), invited("ann", :lead))
    id = lead.send(Server.modules.add(Settings { name: "parser" }))
    (first, second) = (lead.open_tab("/modules/{id}"), ann.open_tab("/modules/{id}"))
    first.click("Settings")
    second.click("Settings")
    first.type("Minimum maintainers", "3")
    second.type("Minimum maintainers", "1")
    first.click("Save")
    second.click("Save")
    expect second.has_text(css("dialog"), "while you were editing")
    expect lead.send(Server.roster.one(id)).settings.minimum == 3
  })
}

test "a link to a module that doesn't exist says so" with test_tabs {
  play(() => {
    expect joined("ann").open_tab("/modules/nothing").is_visible("There's no such module.")
  })
}
