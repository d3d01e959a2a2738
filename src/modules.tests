import test_tabs { css }
import server/scenarios
import ./helpers { contributor, second_lead, the_lead, yes_button }
import ./main { play }
import ./roster

with scenarios

test "a lead adds a module, and is told about each mistake" with test_tabs {
  play(() => {
    lead = the_lead()
    _ = lead.add_module("parser", minimum: 2)
    tab = lead.client.open_tab("/")
    tab.click("Add a module")
    tab.type("Name", " Parser ")
    tab.type("Minimum maintainers", "0")
    tab.click("Add module")
    expect tab.is_visible("Choose a number from 1 to 20.")
    tab.type("Minimum maintainers", "3")
    tab.click("Add module")
    expect tab.is_visible("There's already a module with that name.")
    tab.type("Name", " codec ")
    tab.click("Add module")
    tab.visit("/")
    expect tab.texts(css(".module-card h3")) == ["codec", "parser"]
  })
}

test "a contributor isn't offered a new module, and is refused one" with test_tabs {
  play(() => {
    ann = contributor("ann")
    expect not ann.client.open_tab("/").is_visible("Add a module")
    expect ann.add_module("parser") fails e
      and e.kind is :forbidden
      and e.message == "You don't have permission to do that."
  })
}

test "one lead's settings don't overwrite another's" with test_tabs {
  play(() => {
    (lead, ann) = (the_lead(), second_lead("ann"))
    id = lead.add_module("parser", minimum: 2)
    (first, second) = (lead.client.open_tab("/modules/{id}"), ann.client.open_tab("/modules/{id}"))
    first.click("Settings")
    second.click("Settings")
    first.type("Minimum maintainers", "3")
    second.type("Minimum maintainers", "1")
    first.click("Save")
    second.click("Save")
    expect second.has_text(css("dialog"), "while you were editing")
    expect lead.client.send(Server.roster.one(id)).settings.minimum == 3
  })
}

test "a link to a module that doesn't exist says so" with test_tabs {
  play(() => {
    expect contributor("ann").client
      .open_tab("/modules/nothing")
      .is_visible("There's no such module.")
  })
}

test "an archived module has no vacancies and takes no changes, until it's restored"
    with test_tabs {
  play(() => {
    (lead, ann) = (the_lead(), contributor("Ann"))
    (parser, _) = (lead.add_module("parser", minimum: 3), lead.add_module("lexer"))
    lead.list_veterans(parser, [ann])
    tab = lead.client.open_tab("/modules/{parser}")
    tab.click("Archive")
    tab.click(yes_button("Archive it"))
    expect tab.texts(css("main button")) == ["Restore"] and tab.count(css(".seat-vacant")) == 0

    refusal = "parser has been archived."
    expect ann.review(parser, 0) fails e and e.message == refusal
    expect ann.trade_back(parser) fails e and e.message == refusal
    expect lead.appoint(parser, lead) fails e and e.message == refusal
    expect lead.retire(parser, ann) fails e and e.message == refusal
    expect lead.change_settings(parser, settings => settings.minimum = 1) fails e
      and e.message == refusal
    expect ann.restore(parser) fails e and e.kind is :forbidden

    own_page = ann.client.open_tab("/me")
    expect own_page.is_visible("No place in any module yet.")
    own_page.click("Log a review")
    expect own_page.count(css("option[value='{parser}']")) == 0
      and own_page.count(css("option")) == 2

    tab.visit("/")
    expect tab.texts(css(".module-card h3")) == ["lexer"]
    expect tab.texts(css(".stats dd")) == ["1", "0", "0 of 0", "0"]
    tab.click(css(".archived a"))
    tab.click("Restore")
    expect tab.is_visible("2 vacancies") and tab.is_visible("Project lead restored the module.")
  })
}

test "a lead changes every setting, but can't take another module's name" {
  play(() => {
    lead = the_lead()
    (parser, _) = (lead.add_module("parser"), lead.add_module("lexer"))
    expect lead.change_settings(parser, settings => settings.name = "Lexer") fails e
      and e.message == "There's already a module with that name."

    wanted = Settings { name: "reader", summary: "Reads text", minimum: 4, window_days: 45 }
    lead.change_settings(parser, settings => { settings = Settings { ..wanted, name: " reader " } })
    expect lead.client.send(Server.roster.one(parser)).settings == wanted
  })
}
