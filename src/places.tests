// Appointing and removing maintainers.
import test_tabs { css }
import server/scenarios
import ./helpers { contributor, days_ago, the_lead }
import ./main { play }
import ./people

with scenarios

test "a lead lists maintainers, including one who hasn't accepted their invitation" with test_tabs {
  play(() => {
    (lead, _) = (the_lead(), contributor("Ann"))
    lead.client.send(Server.people.invite("Bo", "bo@example.com", :contributor))
    tab = lead.client.open_tab("/modules/{lead.add_module("parser")}")
    expect tab.is_visible("Nobody maintains this module yet.")
    tab.click("Add a maintainer")
    tab.type("Person", "Ann (ann@example.com)")
    tab.click("Appoint")

    tab.click("Add a maintainer")
    tab.type("Person", "example")
    expect tab.texts(css("[role=option]"))
      == ["Bo (bo@example.com)", "Project lead (lead@example.com)"]
    tab.click("Bo (bo@example.com)")
    tab.type("Maintainer since (optional)", "2027-03-02")
    tab.click("Appoint")
    expect tab.is_visible("Choose today or an earlier day.")
    tab.type("Maintainer since (optional)", "2020-05-04")
    tab.click("Appoint")
    expect tab.texts(css(".maintainers .name")) == ["Bo", "Ann"]
    expect tab.texts(css(".maintainers .person small"))
      == ["No reviews logged · since May 2020", "No reviews logged · since Mar 2027"]
  })
}

test "nobody is appointed twice, and the person and the module have to exist" {
  play(() => {
    (lead, ann) = (the_lead(), contributor("Ann"))
    parser = lead.add_module("parser")
    lead.appoint(parser, ann)
    expect lead.appoint(parser, ann) fails e and e.message == "Ann already maintains parser."
    expect lead.appoint("nothing", ann) fails e and e.message == "There's no such module."
    expect lead.client.send(Server.places.appoint(parser, "nobody", none)) fails e
      and e.message == "There's no such person."
  })
}

test "a mistaken appointment is removed, but not below the minimum" with test_tabs {
  play(() => {
    (lead, ann, bo) = (the_lead(), contributor("Ann"), contributor("Bo"))
    parser = lead.add_module("parser")
    lead.list_veterans(parser, [ann, bo])
    tab = lead.client.open_tab("/modules/{parser}")
    for name in ["Ann", "Bo"] {
      tab.click("Remove {name} from parser")
      tab.click("Remove")
    }

    expect tab.is_visible(
      "That would leave parser below its minimum of 1. Appoint someone else first."
    )
    expect tab.texts(css(".maintainers .name")) == ["Bo"]
  })
}

test "a maintainer can't appoint or remove anyone" with test_tabs {
  play(() => {
    (lead, ann, bo) = (the_lead(), contributor("Ann"), contributor("Bo"))
    parser = lead.add_module("parser")
    lead.list_veterans(parser, [ann, bo])
    expect ann.client.open_tab("/modules/{parser}").count(css(".maintainers button")) == 0
    expect ann.appoint(parser, lead) fails e and e.kind is :forbidden
    expect ann.client.send(Server.places.remove(bo.seat_in(parser))) fails e
      and e.kind is :forbidden
    expect ann.maintainer_names(parser) == ["Ann", "Bo"]
  })
}
