import test_tabs { css, open_tab }
import server/scenarios { checkpoint, start }
import ./helpers { accept, contributor, second_lead, the_lead, yes_button }
import ./history
import ./main { play }
import ./roster

test "a lead invites another, demotes them, and disables them" with scenarios, test_tabs {
  play(() => {
    (office, since) = (the_lead().client.open_tab("/"), checkpoint())
    office.click("Accounts")
    office.click("Invite someone")
    office.type("Their name", "ann")
    office.type("Their email", "ann@example.com")
    office.type("Their role", "lead")
    office.click("Invite")
    anns_row = css("tbody tr:first-child :is(.name, .badge, td:nth-child(2), td:nth-child(3))")
    expect office.texts(anns_row) == ["ann", "Invited", "ann@example.com", "Lead"]
    expect not office.is_visible("Manage lead@example.com")

    ann = accept("ann", since)
    expect ann.accounts().size == 2
    office.click("Manage ann@example.com")
    office.click("Make a contributor")
    expect ann.accounts() fails e and e.kind is :forbidden
    office.click("Manage ann@example.com")
    office.click("Disable")
    office.click(yes_button("Disable", is_destructive: true))
    expect office.texts(anns_row) == ["ann", "Disabled", "ann@example.com", "Contributor"]
    expect ann.accounts() fails e and e.kind is :signed_out
  })
}

test "a lead can disable another, even the first, but not themselves" with scenarios {
  play(() => {
    (ann, first) = (second_lead("ann"), the_lead())
    ann.disable(first)
    expect first.accounts() fails e and e.kind is :signed_out
    expect ann.disable(ann) fails e and e.kind is :forbidden
  })
}

test "someone whose account is disabled is neither ranked nor appointed, but keeps their name"
    with scenarios {
  play(() => {
    (lead, ann) = (the_lead(), contributor("Ann"))
    parser = lead.add_module("parser")
    ann.review(parser, 0)
    lead.disable(ann)
    expect lead.client.send(Server.roster.one(parser)).successors.is_empty()
    expect lead.appoint(parser, ann) fails e and e.message == "Ann's account is closed."
    expect lead.invite("Ann", email: "amy@example.com") fails e
      and e.message.starts_with("Someone here already goes by that name.")
    lead.enable(ann)
    expect lead.client.send(Server.roster.one(parser)).successors.size == 1
  })
}

test "withdrawing a mistyped invitation marks its place, and frees its name"
    with scenarios, test_tabs {
  play(() => {
    lead = the_lead()
    (mistyped, parser) = (lead.invite("Ann", email: "nan@example.com"), lead.add_module("parser"))
    lead.appoint(parser, mistyped)
    lead.withdraw(mistyped)
    expect lead.appoint(lead.add_module("lexer"), mistyped) fails e
      and e.message == "Ann's account is closed."
    _ = lead.invite("Ann")
    tab = lead.client.open_tab("/modules/{parser}")
    expect tab.is_visible("account closed") and tab.is_visible("Project lead appointed Ann.")
  })
}

test "inviting an address again gives its one account the new name and role" with scenarios {
  play(() => {
    lead = the_lead()
    parser = lead.add_module("parser")
    lead.appoint(parser, lead.invite("Gil", role: :lead))
    _ = lead.invite("Hal", email: "gil@example.com")
    lead.change_settings(parser, settings => settings.name = "syntax")
    expect lead.accounts() == ["Hal: invited contributor", "Project lead: lead"]
    expect lead.maintainer_names(parser) == ["Hal"]
    entries = lead.client.send(Server.history.page(none, "")).entries
    expect entries.map(it => "{it.module}: {it.sentence}")
      == ["syntax: Project lead appointed Hal.", "syntax: Project lead added the module."]
  })
}

test "a lead who is added by a new ADMIN_EMAIL gets a name of their own" with scenarios {
  play(() => {
    first = the_lead()
    start(["ADMIN_EMAIL=second@example.com"])
    expect first.client.send(Server.people.list()).map(it => copy it.name)
      == ["Project lead", "Project lead 2"]
  })
}
