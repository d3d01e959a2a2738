import test_tabs { css, open_tab }
import server/scenarios { TestClient, anonymous, checkpoint, start }
import ./account { mailed_code, signed_in }
import ./helpers { contributor, the_lead }
import ./main { play }
import ./people
import ./reset
import ./roles { Role }
import ./roster
import ./places

// Returns someone whom the lead has invited, and their account's id.
pub fn invited(name: Str, role: Role = :contributor) -> (TestClient, Text) {
  (lead, since) = (signed_in("lead"), checkpoint())
  lead.send(Server.people.invite(name, "{name}@example.com", role))
  anonymous().send(Server.reset.set_password(mailed_code(name, since), "a-password"))
  (signed_in(name), id_of(lead, name))
}

fn id_of(staff: TestClient, name: Str) -> Text {
  everyone = staff.send(Server.people.list())
  copy (everyone.first_where(it => it.email == "{name}@example.com") else panic("not listed")).id
}

test "a lead invites another, demotes them, and disables them" with scenarios, test_tabs {
  play(() => {
    (office, since) = (signed_in("lead").open_tab("/"), checkpoint())
    office.click("Accounts")
    office.click("Invite someone")
    office.type("Their name", "ann")
    office.type("Their email", "ann@example.com")
    office.type("Their role", "lead")
    office.click("Invite")
    anns_row = css("tbody tr:first-child :is(.name, .badge, td:nth-child(2), td:nth-child(3))")
    expect office.texts(anns_row) == ["ann", "Invited", "ann@example.com", "Lead"]
    expect not office.is_visible("Manage lead@example.com")
    anonymous().send(Server.reset.set_password(mailed_code("ann", since), "a-password"))

    ann = signed_in("ann")
    expect ann.send(Server.people.list()).size == 2
    office.click("Manage ann@example.com")
    office.click("Make a contributor")
    expect ann.send(Server.people.list()) fails e and e.kind is :forbidden
    office.click("Manage ann@example.com")
    office.click("Disable")
    office.click(css("dialog button", text: "Disable"))
    expect office.texts(anns_row) == ["ann", "Disabled", "ann@example.com", "Contributor"]
    expect ann.send(Server.people.list()) fails e and e.kind is :signed_out
  })
}

test "a lead can disable another, even the first, but not themselves" with scenarios {
  play(() => {
    ((ann, ann_id), first) = (invited("ann", :lead), signed_in("lead"))
    ann.send(Server.people.set_disabled(id_of(ann, "lead"), true))
    expect first.send(Server.people.list()) fails e and e.kind is :signed_out
    expect ann.send(Server.people.set_disabled(ann_id, true)) fails e and e.kind is :forbidden
  })
}

test "someone whose account is disabled is neither ranked nor appointed, but keeps their name"
    with scenarios {
  play(() => {
    (lead, ann) = (the_lead(), contributor("Ann"))
    parser = lead.add_module("parser")
    ann.review(parser, 0)
    lead.client.send(Server.people.set_disabled(ann.id, true))
    expect lead.client.send(Server.roster.one(parser)).successors.is_empty()
    expect lead.appoint(parser, ann) fails e and e.message == "Ann's account is closed."
    expect lead.client.send(Server.people.invite("Ann", "amy@example.com", :contributor)) fails e
      and e.message.starts_with("Someone here already goes by that name.")
    lead.client.send(Server.people.set_disabled(ann.id, false))
    expect lead.client.send(Server.roster.one(parser)).successors.size == 1
  })
}

test "withdrawing a mistyped invitation marks its place, and frees its name"
    with scenarios, test_tabs {
  play(() => {
    lead = the_lead()
    lead.client.send(Server.people.invite("Ann", "nan@example.com", :contributor))
    (parser, id) = (lead.add_module("parser"), id_of(lead.client, "nan"))
    lead.client.send(Server.places.appoint(parser, id, none))
    lead.client.send(Server.people.withdraw(id))
    expect lead.client.send(Server.places.appoint(lead.add_module("lexer"), id, none)) fails e
      and e.message == "Ann's account is closed."
    lead.client.send(Server.people.invite("Ann", "ann@example.com", :contributor))
    tab = lead.client.open_tab("/modules/{parser}")
    expect tab.is_visible("account closed") and tab.is_visible("Project lead appointed Ann.")
  })
}

test "a lead who is added by a new ADMIN_EMAIL gets a name of their own" with scenarios {
  play(() => {
    first = the_lead()
    start(["ADMIN_EMAIL=second@example.com"])
    expect first.client.send(Server.people.list()).map(it => copy it.name)
      == ["Project lead", "Project lead 2"]
  })
}
