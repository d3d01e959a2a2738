// What the screens show as maintainers come and go.
import test_tabs { BrowserTab, css, role }
import server/scenarios { becomes_true }
import ./helpers { contributor, second_lead, the_lead, yes_button }
import ./main { play }
import ./sample { sample_project }

with scenarios

fn retire_from_parser(tab: BrowserTab, name: Str) {
  tab.click("Retire {name} from parser")
  tab.click(yes_button("Retire"))
}

pub fn banner(tab: BrowserTab) -> List<Text> { tab.texts(css(".cover, .headcount, .reason")) }

test "a blocked retirement shows as a vacancy until a successor is appointed" with test_tabs {
  play(() => {
    (lead, ann, bo) = (the_lead(), contributor("Ann"), contributor("Bo"))
    parser = lead.add_module("parser", minimum: 2)
    lead.list_veterans(parser, [ann, lead])
    lead.review(parser, 80)
    bo.review(parser, 3)
    tab = lead.client.open_tab("/modules/{parser}")
    expect banner(tab) == ["At risk", "1 active · needs 2", "With Ann idle, too few are active."]
    expect not tab.is_visible("Retire Project lead from parser")

    retire_from_parser(tab, "Ann")
    expect banner(tab)
      == ["1 vacancy", "1 active · needs 2", "Ann can't retire without a successor."]
    expect tab.is_visible(role(:img, "Ann: Waiting to retire"))
      and tab.count(css(".seat-vacant")) == 1

    tab.click("Appoint Bo to parser")
    expect tab.has_text(css("dialog"), "A waiting retirement goes through")
    tab.click(yes_button("Appoint"))
    expect banner(tab) == ["Covered", "2 active · needs 2", "It has enough active maintainers."]
    expect tab.texts(css(".maintainers .name")) == ["Project lead", "Bo"]
    expect tab.texts(css(".emeriti .name, .emeriti small"))
      == ["Ann", "Served Jan 2026 to Mar 2027"]
    expect tab.count(css(".seat")) == 2
  })
}

test "a module that's already short counts both kinds of vacancy, until a lead calls one off"
    with test_tabs {
  play(() => {
    (lead, ann) = (the_lead(), contributor("Ann"))
    parser = lead.add_module("parser", minimum: 3)
    lead.list_veterans(parser, [ann])
    tab = lead.client.open_tab("/modules/{parser}")
    retire_from_parser(tab, "Ann")
    shortfall = "It's 2 maintainers short of its minimum."
    expect banner(tab)
      == ["3 vacancies", "0 active · needs 3", "{shortfall} Ann can't retire without a successor."]
    tab.click("Call off Ann's retirement")
    expect banner(tab) == ["2 vacancies", "0 active · needs 3", shortfall]
  })
}

test "of two leads who each retire someone, the slower is told that it's a vacancy" with test_tabs {
  play(() => {
    (lead, deputy) = (the_lead(), second_lead())
    parser = lead.add_module("parser")
    lead.list_veterans(parser, [contributor("Ann"), contributor("Bo")])
    (fast, slow) =
      (lead.client.open_tab("/modules/{parser}"), deputy.client.open_tab("/modules/{parser}"))
    slow.set_network(:late_request(2s))
    retire_from_parser(slow, "Bo")
    retire_from_parser(fast, "Ann")
    expect fast.is_visible("Ann is now emeritus in parser.")
    expect becomes_true(
      10s,
      () => slow.is_visible("parser can't spare Bo yet, so it has a vacancy."),
    )
    expect becomes_true(10s, () => fast.is_visible("1 vacancy"))
    expect fast.texts(css(".maintainers .name")) == ["Bo"]
  })
}

test "the table of maintainers has each place, with the idle ones first" with test_tabs {
  play(() => {
    tab = sample_project().priya.client.open_tab("/maintainers")
    cells = tab.texts(css("td .name, td:not(:first-child, .wide-only)"))
    expect cells.chunks(5).map(row => row.join(" | ")) == [
      "Tomas Berg | parser | Waiting to retire | Oct 31, 2026 | 0",
      "Mei Lin | crypto | Idle | None | 0",
      "Sara Haddad | net/http | Idle | Oct 12, 2026 | 0",
      "Kofi Mensah | net/http | Idle in 9 days | Dec 10, 2026 | 1",
      "Priya Raman | crypto | Active | Feb 23, 2027 | 2",
      "Tomas Berg | crypto | Active | Feb 18, 2027 | 3",
      "Sara Haddad | docs | Active | Mar 1, 2027 | 2",
      "Mei Lin | parser | Active | Feb 27, 2027 | 8",
      "Tomas Berg | docs | Can return | Mar 1, 2027 | 1",
      "Ivan Petrov | parser | Emeritus | None | 0",
    ]
    tab.type(css("input[type=search]"), "mei")
    expect becomes_true(2s, () => tab.texts(css("td .module-name")) == ["crypto", "parser"])
  })
}

test "a lead is told beforehand whether a retirement will open a vacancy" with test_tabs {
  play(() => {
    (lead, minimum) = (the_lead(), each(1, 2))
    parser = lead.add_module("parser", minimum: minimum)
    lead.list_veterans(parser, [contributor("Ann"), lead])
    tab = lead.client.open_tab("/modules/{parser}")
    tab.click("Retire Ann from parser")
    expect tab.has_text(css("dialog"), "This opens a vacancy") == (minimum == 2)
  })
}
