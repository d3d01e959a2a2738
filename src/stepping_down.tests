import tasks
import test_tabs { css }
import server/scenarios { becomes_true, checkpoint, kill, move_clock, start, wait }
import ./helpers { Actor, contributor, csv_file, days_ago, the_lead, yes_button }
import ./main { play }
import ./places
import ./reviews
import ./roster

with scenarios

data Project { lead: Actor, ann: Actor, bo: Actor, parser: Text, docs: Text }

// Each module needs one maintainer. Ann and Bo are veterans in both, and reviewed in both
// yesterday.
fn project() -> Project {
  (lead, ann, bo) = (the_lead(), contributor("Ann"), contributor("Bo"))
  (parser, docs) = (lead.add_module("parser"), lead.add_module("docs"))
  for module_id in [parser, docs] {
    lead.list_veterans(module_id, [ann, bo])
    for person in [ann, bo] { person.review(module_id, 1) }
  }

  Project { lead, ann, bo, parser, docs }
}

test "an active maintainer steps down from one module, and is mailed once" {
  play(() => {
    Project { lead, ann, parser, docs, .. } = project()
    wait(20s)
    (since, docs_history, log) = (checkpoint(), lead.history_of(docs), lead.logged())
    expect ann.step_down(parser) is :retired

    shown = lead.client.send(Server.roster.one(parser))
    expect shown.emeriti.map(it => (copy it.name, it.retired_on)) == [("Ann", some(days_ago(0)))]
    expect shown.cover is :covered and shown.active_count == 1 and shown.successors.is_empty()
    expect ann.standing_in(parser) is :emeritus and ann.standing_in(docs) is :active
    expect lead.history_of(parser)[0] == "Ann stepped down."
    expect lead.history_of(docs) == docs_history and lead.logged() == log
    wait(20s)
    expect since.outgoing_calls("MAIL").size == 1
    expect since.outgoing_calls("MAIL ann@example.com")[0].header("subject")
      == "You're now an emeritus maintainer of parser"
  })
}

test "only a review that's logged afterward, for that day and module, earns a return" {
  play(() => {
    Project { lead, ann, parser, docs, .. } = project()
    ann.review(parser, 0)
    wait(1m)
    expect ann.step_down(parser) is :retired
    expect ann.trade_back(parser) fails e and e.message.starts_with("First log a review")
    wait(1m)
    ann.review(parser, 2)
    ann.review(docs, 0)
    expect ann.trade_back(parser) fails e and e.message.starts_with("First log a review")
    ann.review(parser, 0, subject: "Another")
    expect ann.standing_in(parser) is :may_return
    ann.trade_back(parser)
    returned = lead.client.send(Server.roster.one(parser)).maintainers[0]
    expect returned.name == "Ann" and returned.seat.standing is :active
    expect "{returned.since}" == "2026-01-25"
  })
}

test "a review that was already logged earns no return, even if the clock stood or went back" {
  play(() => {
    Project { ann, parser, .. } = project()
    wait(1h)

    // The second time, that includes the review that earned the first return.
    for round in 1..=2 {
      ann.review(parser, 0, subject: "Before {round}")
      move_clock(each(0s, -10m))
      expect ann.step_down(parser) is :retired
      expect ann.standing_in(parser) is :emeritus
      expect ann.trade_back(parser) fails e and e.message.starts_with("First log a review")
      ann.review(parser, 0, subject: "After {round}")
      ann.trade_back(parser)
    }
  })
}

test "maintainers who are idle or going idle step down too" {
  play(() => {
    Project { lead, parser, .. } = project()
    (cy, di) = (contributor("Cy"), contributor("Di"))
    lead.list_veterans(parser, [cy, di])
    di.review(parser, 80)
    expect [cy, di].map(it => it.standing_in(parser)) == [:idle, :fading]
    for person in [cy, di] { expect person.step_down(parser) is :retired }
    expect [cy, di].map(it => it.standing_in(parser)) == [:emeritus, :emeritus]
  })
}

test "nobody steps down without a place, or twice, or in the archive" {
  play(() => {
    Project { lead, ann, parser, docs, .. } = project()
    expect contributor("Cy").step_down(parser) fails e
      and e.message == "You have no place in parser."
    expect ann.step_down("nothing") fails e and e.message == "There's no such module."
    expect ann.step_down(parser) is :retired
    expect ann.step_down(parser) fails e and e.message == "You're already emeritus in parser."
    expect lead.history_of(parser).count(it => it == "Ann stepped down.") == 1

    lead.archive(docs)
    expect ann.step_down(docs) fails e and e.message == "docs has been archived."
  })
}

const too_new = "You can't step down in your first week in parser. If the appointment was a mistake, ask a lead to remove you."

test "a place has to be a week old, by its since date" {
  play(() => {
    Project { lead, parser, .. } = project()
    (cy, di) = (contributor("Cy"), contributor("Di"))
    lead.client.send(Server.places.appoint(parser, cy.id, days_ago(6)))
    lead.client.send(Server.places.appoint(parser, di.id, days_ago(7)))
    expect di.step_down(parser) is :retired
    expect cy.step_down(parser) fails e and e.message == too_new
    wait(14h + 55m)
    expect cy.step_down(parser) fails e and e.message == too_new
    wait(5m)
    expect cy.step_down(parser) is :retired
    expect [cy, di].map(it => it.standing_in(parser)) == [:emeritus, :emeritus]
  })
}

test "a lead steps down only for themselves, and is still a lead" {
  play(() => {
    Project { lead, ann, bo, parser, .. } = project()
    expect lead.retire(parser, ann) fails e
      and e.message == "Ann is active in parser, and only an idle maintainer can be retired."
    lead.list_veterans(parser, [lead])
    lead.review(parser, 0)
    expect lead.step_down(parser) is :retired
    expect [lead, ann, bo].map(it => it.standing_in(parser)) == [:emeritus, :active, :active]
    expect lead.client.send(Server.roster.one(parser)).may_manage
  })
}

test "an appointment that let someone step down is no longer fresh" {
  play(() => {
    Project { lead, ann, bo, parser, docs } = project()
    expect ann.step_down(parser) is :retired
    expect lead.remove(parser, bo) fails e and e.message.starts_with("That would leave parser")
    for person in [ann, bo] { lead.remove(docs, person) }
  })
}

// Bo has left the parser, so Ann, who is active there, waits to step down from it.
fn with_ann_waiting() -> Project {
  made = project()
  expect made.bo.step_down(made.parser) is :retired
  expect made.ann.step_down(made.parser) is :blocked
  made
}

test "someone who can't be spared waits as a vacancy, and is emeritus once there's a successor" {
  play(() => {
    Project { lead, ann, parser, docs, .. } = with_ann_waiting()
    expect ann.step_down(parser) fails e
      and e.message == "You're already waiting to step down from parser."
    kill()
    start([])
    expect lead.history_of(parser)[0] == "Ann asked to step down, and is waiting for a successor."
    expect lead.maintainer_names(parser) == ["Ann"] and lead.vacancies_in(parser) == 1
    expect ann.standing_in(docs) is :active and lead.vacancies_in(docs) == 0

    ann.review(parser, 0)
    wait(1m)
    lead.appoint(parser, lead)
    expect ann.standing_in(parser) is :emeritus and lead.vacancies_in(parser) == 0
    ann.review(parser, 0, subject: "Another")
    ann.trade_back(parser)
    expect ann.standing_in(parser) is :active
  })
}

test "neither a lead, a review, a longer window nor the archive calls off a step-down" {
  play(() => {
    Project { lead, ann, parser, .. } = with_ann_waiting()
    expect lead.call_off(parser, ann) fails e
      and e.message == "Ann chose to step down, so that can't be called off."
    ann.review(parser, 0)
    ann.client.send(Server.reviews.delete(ann.newest_review_id()))  // Nothing rests on it.
    expect lead.import_file(csv_file(["ann@example.com,parser,2027-03-01,Imported,"])).new == 1
    lead.change_settings(parser, settings => settings.window_days = 365)
    lead.archive(parser)
    lead.restore(parser)
    expect ann.standing_in(parser) is :retiring and lead.vacancies_in(parser) == 1
  })
}

test "a retirement that's waiting keeps its turn when its maintainer steps down" {
  play(() => {
    (lead, ann, bo) = (the_lead(), contributor("Ann"), contributor("Bo"))
    parser = lead.add_module("parser", minimum: 2)
    lead.list_veterans(parser, [ann, bo])
    for person in [ann, bo] {
      expect lead.retire(parser, person) is :blocked
      wait(1s)
    }

    expect ann.step_down(parser) is :blocked
    ann.review(parser, 0)
    wait(1s)
    expect lead.vacancies_in(parser) == 2
    lead.appoint(parser, lead)
    expect [ann, bo].map(it => it.standing_in(parser)) == [:emeritus, :retiring]
  })
}

test "a closed account doesn't make room for a step-down, and its own goes through" {
  play(() => {
    Project { lead, ann, bo, parser, .. } = project()
    lead.disable(bo)
    expect ann.step_down(parser) is :blocked
    if each(true, false) { lead.enable(bo) } else { lead.disable(ann) }
    expect lead.seat_of(ann.id, parser).value.standing is :emeritus
  })
}

test "if the last two leave at once, one of them waits as a vacancy" {
  play(() => {
    Project { lead, ann, bo, parser, .. } = project()
    is_bo_idle = each(true, false)
    if is_bo_idle {
      bos = lead.logged().filter(it => it.reviewer == "Bo")
      for review in bos { lead.client.send(Server.reviews.delete(review.id)) }
    }

    simulate(only: [], () => {
      outcomes = tasks.map_index(2, i => {
        if i == 1 and is_bo_idle { lead.retire(parser, bo) } else { [ann, bo][i].step_down(parser) }
      })

      expect outcomes.has(:retired) and outcomes.has(:blocked)
    })

    expect lead.maintainer_names(parser).size == 1 and lead.vacancies_in(parser) == 1
  })
}

test "the button on a module's screen names the module, and asks first" with test_tabs {
  play(() => {
    Project { lead, ann, parser, .. } = project()
    (tab, history) = (ann.client.open_tab("/modules/{parser}"), lead.history_of(parser))
    expect tab.texts(css(".maintainers button")) == ["Step down"]
    tab.click("Step down from parser")
    expect tab.is_visible("Step down from parser?")
    tab.click("Cancel")
    expect ann.standing_in(parser) is :active and lead.history_of(parser) == history

    tab.click("Step down from parser")
    tab.set_network(each(:ok, :lost_reply(1)))
    tab.click(yes_button("Step down"))
    expect becomes_true(10s, () => tab.is_visible("You're now emeritus in parser."))
    expect tab.texts(css(".maintainers .name")) == ["Bo"]
    expect tab.texts(css(".emeriti .name, .emeriti .person small"))
      == ["Ann", "Served Jan 2026 to Mar 2027"]
    expect tab.texts(css(".cover, .headcount")) == ["Covered", "1 active · needs 1"]
    expect tab.texts(css(".history p"))[..2] == ["Ann stepped down.", "Project lead appointed Bo."]
    expect not tab.is_visible("Step down from parser")
  })
}

test "each of your places has the button, until you've stepped down from it" with test_tabs {
  play(() => {
    Project { ann, parser, .. } = project()
    ann.review(parser, 0)
    wait(1m)
    tab = ann.client.open_tab("/me")
    expect tab.texts(css(".places button")) == ["Step down", "Step down"]
    tab.click("Step down from parser")
    tab.click(yes_button("Step down"))
    expect tab.texts(css(".places .module-name, .places button, .places .standing"))
      == ["docs", "Step down", "Active", "parser", "Emeritus"]
  })
}

fn has_button(viewer: Actor, path: Str) -> Bool {
  tab = viewer.client.open_tab(path)
  is_shown = tab.count(css("button", text: "Step down")) > 0
  tab.close()
  is_shown
}

test "there's no button on another's place, in the first week or in the archive" with test_tabs {
  play(() => {
    Project { lead, ann, bo, parser, docs } = project()
    expect not has_button(lead, "/modules/{parser}")
    for viewer in [lead, bo] { expect not has_button(viewer, "/people/{ann.id}") }
    tab = bo.client.open_tab("/modules/{parser}")
    expect tab.texts(css(".maintainers .name, .maintainers button")) == ["Ann", "Bo", "Step down"]
    tab.close()

    cy = contributor("Cy")
    lead.client.send(Server.places.appoint(parser, cy.id, days_ago(6)))
    expect not has_button(cy, "/modules/{parser}") and not has_button(cy, "/me")
    wait(24h)
    expect has_button(cy, "/modules/{parser}") and has_button(cy, "/me")

    for module_id in [parser, docs] { lead.archive(module_id) }

    expect not has_button(ann, "/modules/{docs}") and not has_button(ann, "/me")
  })
}

test "a step-down that has to wait says so, and offers no way to call it off" with test_tabs {
  play(() => {
    Project { lead, ann, bo, parser, .. } = project()
    tab = ann.client.open_tab("/modules/{parser}")
    tab.click("Step down from parser")
    expect bo.step_down(parser) is :retired
    tab.click(yes_button("Step down"))
    expect tab.is_visible("parser can't spare you yet, so it has a vacancy.")
    expect tab.texts(css(".cover, .reason, .maintainers .standing, .maintainers button"))
      == ["1 vacancy", "Ann can't retire without a successor.", "Waiting to retire"]
    tab.visit("/")
    expect tab.texts(css(".reminder"))
      == ["parser: You'll become emeritus once there's a successor."]

    office = lead.client.open_tab("/modules/{parser}")
    expect office.is_visible("Waiting to retire")
      and not office.is_visible("Call off Ann's retirement")
  })
}
