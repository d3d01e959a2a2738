// What the screens say about who could fill a place.
import test_tabs { css }
import server/scenarios
import ./helpers { contributor, the_lead }
import ./main { play }

with scenarios

test "an emeritus maintainer who could fill a vacancy is named, ranking or no ranking"
    with test_tabs {
  play(() => {
    (lead, ann, bo, cy) = (the_lead(), contributor("Ann"), contributor("Bo"), contributor("Cy"))
    parser = lead.add_module("parser")
    lead.list_veterans(parser, [ann, bo])
    expect [ann, bo].map(it => lead.retire(parser, it)) == [:retired, :blocked]
    ann.review(parser, 0)
    tab = lead.client.open_tab(if each(true, false) { "/" } else { "/modules/{parser}" })
    expect tab.is_visible("No successor is ranked yet.")
    expect tab.is_visible("Ann can return from emeritus.")

    cy.review(parser, 0)
    tab.reload()
    expect tab.texts(css(":is(.suggestion, .successors) .name")) == ["Cy"]
    expect not tab.is_visible("No successor is ranked yet.")
    expect tab.is_visible("Ann can return from emeritus.")

    lead.disable(ann)
    tab.reload()
    expect not tab.screen().contains("can return from emeritus")
  })
}
