// How the screens show someone whose account is closed.
import test_tabs { css, role }
import server/scenarios
import ./helpers { Actor, contributor, days_ago, the_lead }
import ./main { play }
import ./places
import ./roster { banner }

with scenarios, test_tabs

// Reads the badges on a module's screen, on a person's page and in the Maintainers table.
fn badges(lead: Actor, module_id: Str, person: Actor) -> List<Text> {
  tab = lead.client.open_tab("/modules/{module_id}")
  var shown = tab.texts(css(".standing"))
  tab.visit("/people/{person.id}")
  shown += tab.texts(css(".standing"))
  tab.visit("/maintainers")
  shown + tab.texts(css(".standing"))
}

test "a closed account's badge says so, unless it's idle" {
  (age, if_open, if_closed) = each(
    (0, "Active", "Account closed"),
    (80, "Idle in 10 days", "Account closed"),
    (400, "Idle", "Idle"),
  )
  play(() => {
    (lead, bo) = (the_lead(), contributor("Bo"))
    parser = lead.add_module("parser")
    lead.client.send(Server.places.appoint(parser, bo.id, days_ago(age)))
    lead.disable(bo)
    expect badges(lead, parser, bo) == [if_closed, if_closed, if_closed]
    lead.enable(bo)
    expect badges(lead, parser, bo) == [if_open, if_open, if_open]
  })
}

test "a closed account keeps its emeritus title, and isn't said to be able to return" {
  play(() => {
    (lead, bo, has_reviewed) = (the_lead(), contributor("Bo"), each(true, false))
    parser = lead.add_module("parser")
    lead.list_veterans(parser, [bo, lead])
    expect lead.retire(parser, bo) is :retired
    if has_reviewed { bo.review(parser, 0) }
    lead.disable(bo)
    expect badges(lead, parser, bo).filter(badge => badge != "Idle")
      == if has_reviewed {
        ["Account closed", "Account closed", "Account closed"]
      } else {
        ["Emeritus", "Emeritus"]
      }

    tab = lead.client.open_tab("/modules/{parser}")
    expect tab.texts(css(".emeriti .name")) == ["Bo"]
    tab.visit("/maintainers")
    tab.click("Filter by Standing")
    expect tab.screen().contains("Emeritus1") and not tab.screen().contains("Can return1")
  })
}

test "closed accounts are marked, and left out of the counts and the reasons" {
  play(() => {
    (lead, ann, bo, cy) = (the_lead(), contributor("Ann"), contributor("Bo"), contributor("Cy"))
    parser = lead.add_module("parser")
    lead.list_veterans(parser, [ann, bo])
    lead.appoint(parser, cy)
    for person in [bo, cy] { lead.disable(person) }
    tab = lead.client.open_tab("/")
    expect banner(tab) == ["At risk", "0 active · needs 1", "With Ann idle, too few are active."]
    expect tab.texts(css(".stats dd")) == ["0", "1", "0 of 3", "0"]
    expect tab.texts(css(".gone-idle :is(.name, .danger)")) == ["Ann", "Bo", "account closed"]
    for label in ["Ann: Idle", "Bo: Idle, account closed", "Cy: Account closed"] {
      expect tab.is_visible(role(:img, label))
    }

    lead.change_settings(parser, settings => settings.minimum = 2)
    tab.visit("/modules/{parser}")
    expect banner(tab)
      == ["1 vacancy", "0 active · needs 2", "It's 1 maintainer short of its minimum."]

    lead.appoint(parser, lead)
    tab.visit("/maintainers")
    expect tab.texts(css("td :is(.name, small, .standing)")) == [
      "Ann", "Idle", "Bo", "account closed", "Idle", "Project lead", "Active", "Cy",
      "account closed", "Account closed",
    ]
    tab.click("Filter by Standing")
    expect tab.screen().contains("Idle2") and tab.screen().contains("Active1")
  })
}

test "what a lead is told before a retirement goes by open accounts" {
  play(() => {
    (lead, ann, bo) = (the_lead(), contributor("Ann"), contributor("Bo"))
    parser = lead.add_module("parser")
    lead.list_veterans(parser, [ann, bo])
    lead.disable(bo)
    (tab, name) = (lead.client.open_tab("/modules/{parser}"), each("Ann", "Bo"))
    tab.click("Retire {name} from parser")
    expect tab.has_text(css("dialog"), "This opens a vacancy") == (name == "Ann")
  })
}

test "the table sorts and filters a closed account by what it counts as, and not by its badge" {
  play(() => {
    lead = the_lead()
    [ann, bo, cy, di, ed] =
      ["Ann", "Bo", "Cy", "Di", "Ed"].map(name => contributor(name)) else panic("there are five")
    parser = lead.add_module("parser")
    lead.list_veterans(parser, [ann, bo, ed])
    lead.client.send(Server.places.appoint(parser, cy.id, days_ago(80)))
    lead.appoint(parser, di)
    for person in [ann, bo] { expect lead.retire(parser, person) is :retired }
    ann.review(parser, 0)
    for person in [ann, bo, cy, ed] { lead.disable(person) }

    (tab, cells) = (lead.client.open_tab("/maintainers"), css("td :is(.name, .standing)"))
    expect tab.texts(cells).chunks(2).map(row => row.join(": "))
      == ["Ed: Idle", "Di: Active", "Ann: Account closed", "Bo: Emeritus", "Cy: Account closed"]
    tab.click("Filter by Standing")
    counts: [Str] = [
      "Waiting to retire0", "Idle1", "Going idle0", "Active1", "Can return0", "Emeritus2",
    ]
    for count in counts { expect tab.screen().contains(count) }
    tab.click(role(:checkbox, "Emeritus"))
    expect tab.texts(cells) == ["Ann", "Account closed", "Bo", "Emeritus"]

    tab.visit("/modules/{parser}")
    expect banner(tab)[..2] == ["Covered", "1 active · needs 1"]
    for label in ["Cy: Account closed", "Di: Active", "Ed: Idle, account closed"] {
      expect tab.is_visible(role(:img, label))
    }
  })
}
