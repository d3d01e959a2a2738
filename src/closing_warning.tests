// The warning that a lead gets before closing an account, and that it comes true.
import test_tabs { BrowserTab, css }
import server/scenarios { checkpoint, wait }
import ./helpers { contributor, the_lead, yes_button }
import ./main { play }

with scenarios

const question = "dialog[open] :is(h2, p)"

fn pick(tab: BrowserTab, mailbox: Str, item: Str) {
  tab.click("Manage {mailbox}@example.com")
  tab.click(item)
}

test "Disable asks first, and names just the modules where they'd become emeritus at once"
    with test_tabs {
  play(() => {
    (lead, ann, bo) = (the_lead(), contributor("Ann"), contributor("Bo"))
    (parser, docs, archived) =
      (lead.add_module("parser", minimum: 2), lead.add_module("docs"), lead.add_module("old"))
    for id in [parser, docs, archived] { lead.list_veterans(id, [ann]) }
    lead.appoint(parser, bo)
    expect [parser, archived].map(id => lead.retire(id, ann)) == [:blocked, :blocked]
    lead.archive(archived)
    wait(20s)

    (tab, since) = (lead.client.open_tab("/accounts"), checkpoint())
    pick(tab, "ann", "Disable")
    expect tab.texts(css(question)) == [
      "Disable Ann's account?",
      "They can't sign in until it's enabled. Ann becomes emeritus at once in parser. A lead can't reverse that.",
    ]
    tab.click("Cancel")
    expect not tab.is_visible("Disabled") and ann.standing_in(parser) is :retiring

    pick(tab, "ann", "Disable")
    tab.click(yes_button("Disable", is_destructive: true))
    line = "Ann became emeritus, since their account is closed."
    expect tab.is_visible("Disabled")
    expect [parser, docs, archived].map(id => lead.seat_of(ann.id, id).value.standing)
      == [:emeritus, :idle, :retiring]
    expect lead.vacancies_in(parser) == 1 and lead.history_of(parser)[0] == line
    expect lead.remove(parser, bo) fails e and e.message.contains("below its minimum of 2")

    lead.restore(archived)
    expect lead.seat_of(ann.id, archived).value.standing is :emeritus
    expect lead.history_of(archived)[0] == line
    wait(20s)
    expect since.outgoing_calls("MAIL").is_empty()
  })
}

test "withdrawing an invitation asks first, and the history says why its retirement went through"
    with test_tabs {
  is_confirmed = each(true, false)
  play(() => {
    lead = the_lead()
    (di, parser) = (lead.invite("Di"), lead.add_module("parser"))
    lead.list_veterans(parser, [di])
    expect lead.retire(parser, di) is :blocked
    tab = lead.client.open_tab("/accounts")
    pick(tab, "di", "Withdraw the invitation")
    expect tab.texts(css(question)) == [
      "Withdraw Di's invitation?",
      "Their link stops working. Di becomes emeritus at once in parser. A lead can't reverse that.",
    ]

    if is_confirmed {
      tab.click(yes_button("Withdraw", is_destructive: true))
    } else {
      tab.click("Cancel")
      lead.appoint(parser, contributor("Cy"))
    }

    reason = if is_confirmed {
      "since their account is closed"
    } else {
      "now that the module can spare them"
    }

    expect lead.seat_of(di.id, parser).value.standing is :emeritus
    expect lead.history_of(parser)[0] == "Di became emeritus, {reason}."
    expect tab.is_visible("Manage di@example.com") != is_confirmed
  })
}

test "Disable asks about someone who has no place, and Enable asks nothing" with test_tabs {
  play(() => {
    (_, tab) = (contributor("Bo"), the_lead().client.open_tab("/accounts"))
    pick(tab, "bo", "Disable")
    expect tab.texts(css(question))
      == ["Disable Bo's account?", "They can't sign in until it's enabled."]
    tab.click(yes_button("Disable", is_destructive: true))
    expect tab.is_visible("Disabled")
    pick(tab, "bo", "Enable")
    expect tab.count(css(question)) == 0 and not tab.is_visible("Disabled")
  })
}

test "the question is asked again if a retirement was saved while it was open" with test_tabs {
  play(() => {
    (lead, ann) = (the_lead(), contributor("Ann"))
    (parser, lexer) = (lead.add_module("parser"), lead.add_module("lexer"))
    for id in [parser, lexer] { lead.list_veterans(id, [ann]) }
    expect lead.retire(parser, ann) is :blocked
    tab = lead.client.open_tab("/accounts")
    pick(tab, "ann", "Disable")
    ann.review(lexer, 0)
    expect ann.step_down(lexer) is :blocked

    tab.click(yes_button("Disable", is_destructive: true))
    expect tab.has_text(css(question), "Ann becomes emeritus at once in lexer, parser. A lead")
    expect ann.standing_in(parser) is :retiring
    tab.click(yes_button("Disable", is_destructive: true))
    for id in [parser, lexer] { expect lead.seat_of(ann.id, id).value.standing is :emeritus }
  })
}
