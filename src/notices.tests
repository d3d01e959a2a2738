import server/scenarios { Checkpoint, checkpoint, last_as_reply, set_peer, wait }
import ./helpers { Actor, contributor, signed_in, the_lead }
import ./main { play }
import ./retirement
import ./roster

// Returns the subject and the text of the one mail that Ann gets after `act`.
fn mail_to_ann(act: fn()) -> Text {
  since = checkpoint()
  act()
  wait(20s)
  sent = since.outgoing_calls("MAIL ann@example.com")
  expect sent.size == 1
  "{sent[0].header("subject")}\n{last_as_reply(sent).body}"
}

test "a maintainer is mailed when they're appointed, held for a successor, and retired"
    with scenarios {
  play(() => {
    (lead, ann) = (the_lead(), contributor("Ann"))
    parser = lead.add_module("parser")
    welcome = mail_to_ann(() => lead.list_veterans(parser, [ann]))
    expect welcome.starts_with("You're listed as a maintainer of parser\n")
    expect welcome.contains("you'll stay active there")

    warning = mail_to_ann(() => _ = lead.retire(parser, ann))
    expect warning.starts_with("Your place in parser is waiting for a successor\n")
    expect warning.contains("To stay on, log a recent review")

    farewell = mail_to_ann(() => lead.appoint(parser, lead))
    expect farewell.starts_with("You're now an emeritus maintainer of parser\n")
    expect farewell.contains("Thank you for looking after parser.")
    expect farewell.contains("https://app.example/modules/{parser}")
  })
}

test "a maintainer who is retired at once is mailed too" with scenarios {
  play(() => {
    (lead, ann) = (the_lead(), contributor("Ann"))
    parser = lead.add_module("parser")
    _ = mail_to_ann(() => lead.list_veterans(parser, [ann, lead]))
    farewell = mail_to_ann(() => { expect lead.retire(parser, ann) is :retired })
    expect farewell.starts_with("You're now an emeritus maintainer of parser\n")
    expect farewell.contains("Thank you for looking after parser.")
  })
}

test "a called-off retirement, a return and a removal send no mail" with scenarios {
  play(() => {
    (lead, ann, bo, cy) = (the_lead(), contributor("Ann"), contributor("Bo"), contributor("Cy"))
    parser = lead.add_module("parser", minimum: 2)
    lead.list_veterans(parser, [ann, bo, cy])
    expect [ann, bo, cy].map(it => lead.retire(parser, it)) == [:retired, :blocked, :blocked]
    wait(20s)

    since = checkpoint()
    lead.call_off(parser, bo)
    for person in [ann, cy] { person.review(parser, 0) }
    ann.trade_back(parser)
    lead.remove(parser, bo)
    wait(20s)
    expect since.outgoing_calls("MAIL").is_empty()
  })
}

test "someone whose account is disabled isn't mailed about their retirement" with scenarios {
  play(() => {
    (lead, ann, bo) = (the_lead(), contributor("Ann"), contributor("Bo"))
    parser = lead.add_module("parser")
    lead.list_veterans(parser, [ann, bo, lead])
    seats = [bo.seat_in(parser), ann.seat_in(parser)]
    lead.disable(bo)
    wait(20s)

    since = checkpoint()
    _ = mail_to_ann(() => {
      for seat in seats { _ = lead.client.send(Server.retirement.retire(seat)) }
    })

    expect since.outgoing_calls("MAIL").size == 1
  })
}

test "a title that came of a closed account isn't mailed, even once the account is open again"
    with scenarios {
  is_held_up = each(false, true)
  play(() => {
    (lead, ann) = (the_lead(), contributor("Ann"))
    parser = lead.add_module("parser")
    _ = mail_to_ann(() => lead.list_veterans(parser, [ann]))
    warning = mail_to_ann(() => { expect lead.retire(parser, ann) is :blocked })
    expect warning.starts_with("Your place in parser is waiting for a successor\n")

    // The relay should get no call, but this would keep a wrong one until the account is open.
    since = checkpoint()
    if is_held_up { set_peer("smtp", :down, optional: true) }
    lead.disable(ann)
    lead.enable(ann)
    set_peer("smtp", :ok, optional: true)
    wait(20m)
    expect subjects_to_ann(since).is_empty()

    back = signed_in("Ann")
    expect back.standing_in(parser) is :emeritus
    back.review(parser, 0)
    back.trade_back(parser)
    expect back.standing_in(parser) is :active and lead.vacancies_in(parser) == 0
    expect lead.history_of(parser)[..2] == [
      "Ann returned from emeritus status.",
      "Ann became emeritus, since their account is closed.",
    ]
  })
}

test "a warning that was held up isn't mailed once its maintainer is emeritus" with scenarios {
  play(() => {
    (lead, ann) = (the_lead(), contributor("Ann"))
    parser = lead.add_module("parser")
    _ = mail_to_ann(() => lead.list_veterans(parser, [ann]))

    since = checkpoint()
    set_peer("smtp", :down)
    expect lead.retire(parser, ann) is :blocked
    wait(1m)
    lead.appoint(parser, lead)
    set_peer("smtp", :ok)
    wait(20m)
    expect subjects_to_ann(since) == ["You're now an emeritus maintainer of parser"]
  })
}

fn subjects_to_ann(since: Checkpoint) -> List<Text> {
  since.outgoing_calls("MAIL ann@example.com").map(it => it.header("subject"))
}

type Step = list | retire | call_off | add_successor | come_back | remove

const stories: List<List<Step>> = [
  [:list, :retire, :call_off, :retire, :add_successor, :come_back, :remove],
  [:add_successor, :list, :remove, :list, :retire, :come_back],
]

test "mail that was held up tells someone where they stand now, and nothing else" with scenarios {
  story = each(stories)
  steps = story[..each(1..=story.size)]
  play(() => {
    (lead, ann) = (the_lead(), contributor("Ann"))
    (parser, since) = (lead.add_module("parser"), checkpoint())
    set_peer("smtp", :down)
    for step in steps { take_step(step, lead, ann, parser) }
    wait(5s)
    set_peer("smtp", :ok)
    wait(20m)

    shown = lead.client.send(Server.roster.one(parser))
    anns = (shown.maintainers + shown.emeriti).first_where(it => it.name == "Ann")
    truth: List<Text> = match anns?.seat.standing {
      none => []
      some(:retiring) => ["Your place in parser is waiting for a successor"]
      some(:emeritus | :may_return) => ["You're now an emeritus maintainer of parser"]
      some(_) => ["You're listed as a maintainer of parser"]
    }

    expect Set.of(subjects_to_ann(since)) == Set.of(truth)
  })
}

fn take_step(step: Step, lead: Actor, ann: Actor, module_id: Str) {
  match step {
    :list => lead.list_veterans(module_id, [ann])
    :retire => _ = lead.retire(module_id, ann)
    :call_off => lead.call_off(module_id, ann)
    :add_successor => lead.appoint(module_id, lead)
    :remove => lead.remove(module_id, ann)
    :come_back => {
      ann.review(module_id, 0)
      ann.trade_back(module_id)
    }
  }
}

test "someone who waits to step down is told so, and not that a review would keep them on"
    with scenarios {
  play(() => {
    (lead, ann) = (the_lead(), contributor("Ann"))
    parser = lead.add_module("parser")
    _ = mail_to_ann(() => lead.list_veterans(parser, [ann]))

    notice = mail_to_ann(() => {
      set_peer("smtp", :down)
      expect lead.retire(parser, ann) is :blocked
      wait(5s)
      expect ann.step_down(parser) is :blocked
      set_peer("smtp", :ok)
      wait(20m)
    })

    expect notice.starts_with("Your place in parser is waiting for a successor\n")
    expect notice.contains("You've asked to step down from parser")
    farewell = mail_to_ann(() => lead.appoint(parser, lead))
    expect farewell.starts_with("You're now an emeritus maintainer of parser\n")
  })
}
