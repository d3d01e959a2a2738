// Appointing and removing maintainers.
import test_tabs { css }
import time
import server/scenarios { wait }
import ./helpers { contributor, days_ago, the_lead, yes_button }
import ./main { play }
import ./roster

with scenarios

test "a lead lists maintainers, including one who hasn't accepted their invitation" with test_tabs {
  play(() => {
    (lead, _) = (the_lead(), contributor("Ann"))
    _ = lead.invite("Bo")
    tab = lead.client.open_tab("/modules/{lead.add_module("parser")}")
    expect tab.is_visible("Nobody maintains this module yet.")
    tab.click("Add a maintainer")
    tab.type("Person", "Ann (ann@example.com)")
    tab.click("Appoint")

    tab.click("Add a maintainer")
    tab.type("Person", "example")
    expect tab.texts(css("[role=option]"))
      == ["Bo (bo@example.com)", "Project lead (lead@example.com)"]
    tab.click("Bo (bo@example.com)")
    tab.type("Maintainer since (optional)", "2027-03-02")
    tab.click("Appoint")
    expect tab.is_visible("Choose today or an earlier day.")
    tab.type("Maintainer since (optional)", "2020-05-04")
    tab.click("Appoint")
    expect tab.texts(css(".maintainers .name")) == ["Bo", "Ann"]
    expect tab.texts(css(".maintainers .person small"))
      == ["No reviews logged · since May 2020", "No reviews logged · since Mar 2027"]
  })
}

test "nobody is appointed twice, and the person and the module have to exist" {
  play(() => {
    (lead, ann) = (the_lead(), contributor("Ann"))
    parser = lead.add_module("parser")
    lead.appoint(parser, ann)
    expect lead.appoint(parser, ann) fails e and e.message == "Ann already maintains parser."
    expect lead.appoint("nothing", ann) fails e and e.message == "There's no such module."
    expect lead.client.send(Server.places.appoint(parser, "nobody", none)) fails e
      and e.message == "There's no such person."
  })
}

test "a week-old appointment is removed, but not below the minimum" with test_tabs {
  play(() => {
    (lead, ann, bo) = (the_lead(), contributor("Ann"), contributor("Bo"))
    parser = lead.add_module("parser")
    lead.list_veterans(parser, [ann, bo])
    wait(24h * 7)
    tab = lead.client.open_tab("/modules/{parser}")
    for name in ["Ann", "Bo"] {
      tab.click("Remove {name} from parser")
      tab.click(yes_button("Remove", is_destructive: true))
    }

    expect tab.is_visible(
      "That would leave parser below its minimum of 1. Appoint someone else first."
    )
    expect tab.texts(css(".maintainers .name")) == ["Bo"]
  })
}

const too_few = "That would leave parser below its minimum of 1. Appoint someone else first."

test "an appointment of March 1 can be taken back until March 7 ends, whatever its date" {
  (is_in_time, is_veteran) = (each(true, false), each(true, false))
  play(() => {
    (lead, cy) = (the_lead(), contributor("Cy"))
    parser = lead.add_module("parser")
    if is_veteran { lead.list_veterans(parser, [cy]) } else { lead.appoint(parser, cy) }
    midnight = time.parse("2027-03-08T00:00:00Z") else panic("that's a time")
    wait(midnight - Clock.now() - if is_in_time { 1m } else { 0s })
    if is_in_time {
      lead.remove(parser, cy)
      shown = lead.client.send(Server.roster.one(parser))
      expect shown.maintainers.is_empty() and shown.emeriti.is_empty() and shown.vacancies == 1
    } else {
      expect lead.remove(parser, cy) fails e and e.message == too_few
    }
  })
}

test "an appointment that let someone retire stays, until the module can spare it" {
  play(() => {
    (lead, ann, cy) = (the_lead(), contributor("Ann"), contributor("Cy"))
    parser = lead.add_module("parser")
    lead.list_veterans(parser, [ann])
    expect lead.retire(parser, ann) is :blocked
    lead.appoint(parser, cy)
    expect ann.standing_in(parser) is :emeritus
    expect lead.remove(parser, cy) fails e and e.message == too_few

    ann.review(parser, 0)
    ann.trade_back(parser)
    lead.remove(parser, cy)
    expect lead.maintainer_names(parser) == ["Ann"]
  })
}

test "only someone's own appointment, and later titles in that module, decide if it's fresh" {
  play(() => {
    (lead, ann, bo, cy) = (the_lead(), contributor("Ann"), contributor("Bo"), contributor("Cy"))
    (parser, lexer) = (lead.add_module("parser"), lead.add_module("lexer"))
    lead.list_veterans(parser, [ann, bo])
    expect lead.retire(parser, ann) is :retired
    lead.change_settings(parser, settings => settings.minimum = 3)
    lead.appoint(parser, cy)
    lead.list_veterans(lexer, [ann, bo])
    expect lead.retire(lexer, ann) is :retired

    expect lead.remove(parser, bo) fails e and e.message.starts_with("That would leave parser")
    lead.remove(parser, cy)
    expect lead.maintainer_names(parser) == ["Bo"] and lead.vacancies_in(parser) == 2
  })
}

test "an appointment stays fresh through whatever makes nobody emeritus" {
  play(() => {
    (lead, ann, bo, cy) = (the_lead(), contributor("Ann"), contributor("Bo"), contributor("Cy"))
    parser = lead.add_module("parser", minimum: 3)
    lead.list_veterans(parser, [ann, bo])
    lead.appoint(parser, cy)
    expect lead.retire(parser, ann) is :blocked
    lead.call_off(parser, ann)
    expect lead.retire(parser, ann) is :blocked
    ann.review(parser, 0)
    expect bo.step_down(parser) is :blocked
    lead.archive(parser)
    lead.restore(parser)
    expect lead.vacancies_in(parser) == 1

    lead.remove(parser, cy)
    expect lead.vacancies_in(parser) == 2
    lead.remove(parser, bo)
    expect lead.maintainer_names(parser) == ["Ann"] and lead.vacancies_in(parser) == 2
    expect lead.client.send(Server.roster.one(parser)).emeriti.is_empty()
  })
}

test "a maintainer can't appoint or remove anyone" with test_tabs {
  play(() => {
    (lead, ann, bo) = (the_lead(), contributor("Ann"), contributor("Bo"))
    parser = lead.add_module("parser")
    lead.list_veterans(parser, [ann, bo])
    expect ann.client.open_tab("/modules/{parser}").texts(css(".maintainers button"))
      == ["Step down"]
    expect ann.appoint(parser, lead) fails e and e.kind is :forbidden
    expect ann.remove(parser, bo) fails e and e.kind is :forbidden
    expect ann.maintainer_names(parser) == ["Ann", "Bo"]
  })
}
