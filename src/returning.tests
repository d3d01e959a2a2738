import test_tabs { css }
import server/scenarios { wait }
import ./helpers { Actor, contributor, days_ago, the_lead }
import ./main { play }
import ./reviews
import ./roster

with scenarios

// Returns the lead, Ann, and the id of a module that Ann has just been retired from.
fn with_ann_retired(window_days: Int = 90) -> (Actor, Actor, Text) {
  (lead, ann) = (the_lead(), contributor("Ann"))
  parser = lead.add_module("parser", window_days: window_days)
  lead.list_veterans(parser, [ann, lead])
  expect lead.retire(parser, ann) is :retired
  (lead, ann, parser)
}

test "an emeritus maintainer logs a review, and trades the title for their old place"
    with test_tabs {
  play(() => {
    (lead, ann, parser) = with_ann_retired()
    tab = ann.client.open_tab("/modules/{parser}")
    expect tab.is_visible("Log a new review here, and you can have your place back.")
    expect not tab.is_visible("Return to parser")
    tab.click("Log a review")
    tab.type("What you reviewed", "#7 Back again")
    tab.click("Log review")

    office = lead.client.open_tab("/modules/{parser}")
    expect office.is_visible("Can return") and not office.is_visible("Return to parser")
    tab.click("Return to parser")
    expect tab.texts(css(".maintainers .name")) == ["Ann", "Project lead"]
    expect tab.is_visible("Last review Mar 1, 2027 · since Jan 2026")
    expect tab.is_visible("Nobody holds the title here.")
  })
}

test "an old review, another module's or someone else's earns no return" {
  play(() => {
    (lead, ann, parser) = with_ann_retired()
    ann.review(parser, 1)
    ann.review(lead.add_module("lexer"), 0)
    lead.review(parser, 0)
    expect ann.standing_in(parser) is :emeritus
    expect ann.trade_back(parser) fails e
      and e.message == "First log a review that you've done in parser since you retired."
  })
}

test "only the title's holder can trade it, and a lead can't do it for them" {
  play(() => {
    (lead, ann, parser) = with_ann_retired()
    bo = contributor("Bo")
    for person in [lead, ann, bo] { person.review(parser, 0) }
    expect bo.trade_back(parser) fails e and e.message == "You aren't emeritus in parser."
    expect lead.trade_back(parser) fails e and e.message == "You already maintain parser."
    expect lead.appoint(parser, ann) fails e
      and e.message == "Ann is emeritus here, and can return by logging a new review."
  })
}

test "a late return starts a fresh window, and fills a vacancy" {
  play(() => {
    (lead, ann, parser) = with_ann_retired(window_days: 7)
    ann.review(parser, 0)
    wait(24h * 8)
    expect lead.retire(parser, lead) is :blocked
    ann.trade_back(parser)
    expect ann.standing_in(parser) is :active and lead.standing_in(parser) is :emeritus
  })
}

test "only a lead can delete the review that earned a return" {
  play(() => {
    (lead, ann, parser) = with_ann_retired()
    ann.review(parser, 0)
    ann.trade_back(parser)
    deleting = Server.reviews.delete(ann.newest_review_id())
    expect ann.client.send(deleting) fails e
      and e.message == "Your place rests on that review, so only a lead can delete it."
    lead.client.send(deleting)
  })
}

test "an emeritus maintainer keeps the day that they retired, and fills no seat" with test_tabs {
  play(() => {
    (lead, _, parser) = with_ann_retired()
    wait(48h)
    lead.change_settings(parser, settings => settings.minimum = 2)
    expect lead.client.send(Server.roster.one(parser)).emeriti[0].retired_on == days_ago(2)
    expect lead.client.open_tab("/modules/{parser}").texts(css(".cover, .reason"))
      == ["1 vacancy", "It's 1 maintainer short of its minimum."]
  })
}

test "a return is offered on its holder's page too, but not while the module is archived"
    with test_tabs {
  play(() => {
    (lead, ann, parser) = with_ann_retired()
    ann.review(parser, 0)
    tab = ann.client.open_tab("/people/{ann.id}")
    expect tab.is_visible("Return to parser")
    lead.archive(parser)
    tab.visit("/modules/{parser}")
    expect tab.is_visible("Can return") and not tab.is_visible("Return to parser")
  })
}

test "the review that earned one return doesn't earn a second" {
  play(() => {
    (lead, ann, parser) = with_ann_retired(window_days: 7)
    ann.review(parser, 0)
    ann.trade_back(parser)
    wait(24h * 7)
    expect lead.retire(parser, ann) is :retired
    expect ann.trade_back(parser) fails e
      and e.message == "First log a review that you've done in parser since you retired."
  })
}
