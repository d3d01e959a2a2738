import test_tabs { css }
import server/scenarios { wait }
import ./helpers { contributor, the_lead, yes_button }
import ./main { play }
import ./roster

with scenarios

test "successors are ranked by their recent reviews in this module alone" with test_tabs {
  play(() => {
    lead = the_lead()
    (ann, bo, cy, di) =
      (contributor("Ann"), contributor("Bo"), contributor("Cy"), contributor("Di"))
    (parser, lexer) = (lead.add_module("parser"), lead.add_module("lexer"))
    lead.appoint(parser, lead)
    for age in 0..5 { lead.review(parser, age) }

    // Ann would win if her old reviews counted, or those in the lexer. They'd win her the tie too.
    for age in [9, 90, 91, 92] { ann.review(parser, age) }
    for age in 0..4 { ann.review(lexer, age) }
    bo.review(parser, 8)
    for age in [30, 89] { cy.review(parser, age) }
    di.review(lexer, 0)

    tab = ann.client.open_tab("/modules/{parser}")
    expect tab.texts(css(".successors .rank")) == ["1", "2", "3"]
    expect tab.texts(css(".successors .name")) == ["Cy", "Bo", "Ann"]
    expect tab.texts(css(".successors .recent b")) == ["2", "1", "1"]
    expect tab.texts(css(".successors small"))
      == ["Last review Jan 30, 2027", "Last review Feb 21, 2027", "Last review Feb 20, 2027"]
    expect tab.count(css(".successors button")) == 0
    expect tab.attribute(css(".successors li:last-child .weeks"), "aria-label")
      == "4 reviews in the last 26 weeks"

    tab.visit("/me")
    expect tab.texts(css(".prospects .module-name, .prospects small, .prospects b"))
      == ["lexer", "Ranked 1 of 2", "4", "parser", "Ranked 3 of 3", "1"]
  })
}

test "a lead appoints a successor from the ranking" with test_tabs {
  play(() => {
    (lead, ann) = (the_lead(), contributor("Ann"))
    parser = lead.add_module("parser", window_days: 30)
    ann.review(parser, 29)
    lead.review(parser, 30)
    tab = lead.client.open_tab("/modules/{parser}")
    tab.click("Appoint Ann to parser")
    tab.click(yes_button("Appoint"))
    expect tab.texts(css(".maintainers .name")) == ["Ann"] and ann.standing_in(parser) is :active
    expect tab.is_visible("Ranked by their reviews in this module in the last 30 days.")
    expect tab.is_visible("No successor is ranked yet.")
  })
}

test "if the suggestion changes while a lead is being asked, the question goes away"
    with test_tabs {
  play(() => {
    (lead, ann, bo) = (the_lead(), contributor("Ann"), contributor("Bo"))
    parser = lead.add_module("parser")
    ann.review(parser, 5)
    tab = lead.client.open_tab("/")
    tab.click("Appoint Ann to parser")
    bo.review(parser, 0)
    wait(5s)
    expect tab.count(css("dialog")) == 0 and tab.is_visible("Appoint Bo to parser")
    expect lead.maintainer_names(parser).is_empty()
  })
}

test "a tie on both count and last review goes to whoever logged first" {
  play(() => {
    (lead, names) = (the_lead(), ["Ann", "Bo", "Cy"])
    people = names.map(name => contributor(name))
    (parser, lexer) = (lead.add_module("parser"), lead.add_module("lexer"))

    // Neither order is that of their names or their accounts, forward or backward.
    order = each([1, 2, 0], [2, 0, 1])
    people[order[2]].review(lexer, 0)
    people[order[2]].review(parser, 90)
    for i in order { people[i].review(parser, 10 + i) }
    for i in order.reversed() { people[i].review(parser, 3) }

    expected = order.map(i => Text(names[i]))
    expect lead.client.send(Server.roster.one(parser)).successors.map(it => copy it.name)
      == expected
  })
}
