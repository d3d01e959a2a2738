// What the screens say about who could fill a place.
import test_tabs { css }
import server/scenarios
import ./helpers { contributor, the_lead }
import ./main { play }
import ./roster { Cover }

with scenarios

test "an emeritus maintainer who could fill a vacancy is named, ranking or no ranking"
    with test_tabs {
  play(() => {
    (lead, ann, bo, cy) = (the_lead(), contributor("Ann"), contributor("Bo"), contributor("Cy"))
    parser = lead.add_module("parser")
    lead.list_veterans(parser, [ann, bo])
    expect [ann, bo].map(it => lead.retire(parser, it)) == [:retired, :blocked]
    ann.review(parser, 0)
    tab = lead.client.open_tab(if each(true, false) { "/" } else { "/modules/{parser}" })
    expect tab.is_visible("No successor is ranked yet.")
    expect tab.is_visible("Ann can return from emeritus.")

    cy.review(parser, 0)
    tab.reload()
    expect tab.texts(css(":is(.suggestion, .successors) .name")) == ["Cy"]
    expect not tab.is_visible("No successor is ranked yet.")
    expect tab.is_visible("Ann can return from emeritus.")

    lead.disable(ann)
    tab.reload()
    expect not tab.screen().contains("can return from emeritus")
  })
}

// Where Ann, who has just reviewed in a module, stands there.
type Reviewer = outsider | maintainer | emeritus

test "each screen says just who is ranked and who can return, whoever has reviewed" with test_tabs {
  (reviewer, is_closed, cover) =
    (each(Reviewer.all), each(false, true), each(Cover.vacant, Cover.at_risk, Cover.covered))
  play(() => {
    (lead, ann) = (the_lead(), contributor("Ann"))
    parser = lead.add_module("parser")
    lead.list_veterans(parser, [lead])
    if reviewer is not :outsider { lead.list_veterans(parser, [ann]) }
    if reviewer is :emeritus { _ = lead.retire(parser, ann) }
    ann.review(parser, 0)
    if is_closed { lead.disable(ann) }

    // The lead is idle, so the module is at risk if it needs everyone who counts.
    counted = if reviewer is :maintainer and not is_closed { 2 } else { 1 }
    lead.change_settings(parser, it => it.minimum = if cover is :vacant { 3 } else { counted })
    if cover is :covered { lead.review(parser, 0) }
    expect lead.client.send(Server.roster.one(parser)).cover == cover

    is_ranked = reviewer is :outsider and not is_closed
    ranking: List<Text> = [if is_ranked { "Ann" } else { "No successor is ranked yet." }]
    can_fill = reviewer is :emeritus and not is_closed and cover is not :covered
    returners: List<Text> = if can_fill { ["Ann can return from emeritus."] } else { [] }
    tab = lead.client.open_tab("/modules/{parser}")
    expect tab.texts(css(".returners, .successors :is(.name, .empty)")) == returners + ranking

    tab.visit("/")
    expect tab.texts(css(".returners, .suggestion .name, .suggestion > small"))
      == if cover is :covered { [] } else { returners + ranking }

    tab.visit("/people/{ann.id}")
    expect tab.texts(css(".prospects :is(.module-name, .empty)"))
      == [if is_ranked { "parser" } else { "Not ranked in any module." }]
  })
}

test "all the emeriti who may return are named, and none who has no new review" with test_tabs {
  play(() => {
    (lead, emeriti) = (the_lead(), ["Ann", "Bo", "Cy"].map(name => contributor(name)))
    parser = lead.add_module("parser")
    lead.list_veterans(parser, [lead])
    lead.list_veterans(parser, emeriti)
    for person in emeriti { _ = lead.retire(parser, person) }
    for i, age in [0, 1, 0] { emeriti[i].review(parser, age) }
    expect lead.client.open_tab("/").texts(css(".returners"))
      == ["Ann and Cy can return from emeritus."]
  })
}
