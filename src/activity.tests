import test_tabs { css }
import server/scenarios { wait }
import ./helpers { contributor, the_lead }
import ./main { play }

with scenarios

test "a maintainer is idle from the 90th day after their last review" with test_tabs {
  play(() => {
    lead = the_lead()
    parser = lead.add_module("parser")
    for (name, age) in [("Ann", 67), ("Bo", 68), ("Cy", 89), ("Di", 90)] {
      maintainer = contributor(name)
      lead.list_veterans(parser, [maintainer])
      maintainer.review(parser, age)
      maintainer.review(parser, 200)
    }

    tab = lead.client.open_tab("/modules/{parser}")
    expect tab.texts(css(".maintainers .standing"))
      == ["Active", "Idle in 22 days", "Idle in 1 day", "Idle"]
    expect tab.texts(css(".maintainers .recent b")) == ["1", "1", "1", "0"]
    expect tab.is_visible("Last review Dec 1, 2026 · since Jan 2026")
  })
}

test "reviews in one module don't keep someone active in another" with test_tabs {
  play(() => {
    (lead, ann) = (the_lead(), contributor("Ann"))
    (parser, lexer) = (lead.add_module("parser"), lead.add_module("lexer"))
    for module_id in [parser, lexer] { lead.list_veterans(module_id, [ann]) }
    ann.review(lexer, 0)
    lead.review(parser, 0)
    expect ann.standing_in(lexer) is :active and ann.standing_in(parser) is :idle
    tab = ann.client.open_tab("/modules/{parser}")
    expect tab.is_visible("No reviews logged · since Jan 2026")
    expect tab.count(css(".maintainers .week-0")) == 26
  })
}

test "a new maintainer has a whole window before they're idle" {
  play(() => {
    lead = the_lead()
    parser = lead.add_module("parser", window_days: 7)
    lead.appoint(parser, lead)
    wait(24h * 6)
    expect lead.standing_in(parser) is :fading
    wait(15h)  // That's just past midnight.
    expect lead.standing_in(parser) is :idle
  })
}

test "time in the archive counts toward going idle" with test_tabs {
  play(() => {
    (lead, ann) = (the_lead(), contributor("Ann"))
    docs = lead.add_module("docs", window_days: 7)
    lead.list_veterans(docs, [ann, contributor("Bo")])
    ann.review(docs, 0)
    for (days, badge) in [(6, "Idle in 1 day"), (1, "Idle")] {
      lead.archive(docs)
      wait(24h * days)
      lead.restore(docs)
      tab = lead.client.open_tab("/people/{ann.id}")
      expect tab.texts(css(".standing")) == [badge]
      tab.close()
    }

    expect lead.retire(docs, ann) is :retired
  })
}

test "the bars show each week's reviews, with this week last" with test_tabs {
  play(() => {
    lead = the_lead()
    parser = lead.add_module("parser")
    lead.appoint(parser, lead)
    for age in [0, 6, 7, 181, 182] { lead.review(parser, age) }
    tab = lead.client.open_tab("/modules/{parser}")
    expect tab.attribute(css(".weeks"), "aria-label") == "4 reviews in the last 26 weeks"
    heights =
      [1, 2, 25, 26].map(week => tab.attribute(css(".weeks :nth-child({week})"), "class") else "")
    expect heights == ["week-1", "week-0", "week-1", "week-2"]
  })
}

test "a maintainer is warned from the first day of the window's last quarter" {
  play(() => {
    lead = the_lead()
    parser = lead.add_module("parser", window_days: 40)
    lead.list_veterans(parser, [lead])
    lead.review(parser, 30)
    expect lead.standing_in(parser) is :fading
    lead.review(parser, 29)
    expect lead.standing_in(parser) is :active
  })
}
