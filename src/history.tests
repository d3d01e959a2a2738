import test_tabs { css }
import server/scenarios { wait }
import ./helpers { contributor, the_lead }
import ./main { play }

test "a module's history tells its own story, newest first" with scenarios, test_tabs {
  play(() => {
    (lead, ann, bo) = (the_lead(), contributor("Ann"), contributor("Bo"))
    parser = lead.add_module("parser", minimum: 2)
    lead.appoint(lead.add_module("lexer"), ann)
    lead.list_veterans(parser, [ann, bo])
    for person in [ann, bo] { _ = lead.retire(parser, person) }
    bo.review(parser, 20)
    lead.change_settings(parser, settings => settings.minimum = 1)
    lead.change_settings(parser, settings => settings.window_days = 10)
    _ = lead.retire(parser, bo)
    lead.call_off(parser, bo)
    ann.review(parser, 0)
    ann.trade_back(parser)
    _ = lead.retire(parser, bo)
    lead.appoint(parser, lead)
    lead.remove(parser, ann)

    tab = bo.client.open_tab("/modules/{parser}")
    expect tab.texts(css(".history p")) == [
      "Project lead removed Ann.",
      "Project lead appointed Project lead.",
      "Project lead moved Bo to emeritus status.",
      "Ann returned from emeritus status.",
      "Project lead called off Bo's retirement.",
      "Project lead asked to retire Bo, which opened a vacancy.",
      "Project lead set the review window to 10 days.",
      "Ann became emeritus, now that the module can spare them.",
    ]

    tab.click("Older")
    expect tab.texts(css(".history p")) == [
      "Project lead set the minimum to 1.",
      "Bo is active again, so their retirement is off.",
      "Project lead asked to retire Bo, which opened a vacancy.",
      "Project lead asked to retire Ann, which opened a vacancy.",
      "Project lead appointed Bo.",
      "Project lead appointed Ann.",
      "Project lead added the module.",
    ]
  })
}

test "an event has the time of its change, and archiving twice is one event" with scenarios {
  play(() => {
    lead = the_lead()
    parser = lead.add_module("parser")
    wait(3h)
    for _ in 0..2 { lead.archive(parser) }
    wait(1h + 1m)

    entries = lead.client.send(Server.history.page(parser, "")).entries
    expect entries.map(it => "{(Clock.now() - it.at).ms() / 1h.ms()}h ago: {it.sentence}")
      == ["1h ago: Project lead archived the module.", "4h ago: Project lead added the module."]
  })
}
