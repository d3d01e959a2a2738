// What becomes of a lead's invitations when they're disabled or demoted.
import tasks
import test_tabs { css }
import server/scenarios { checkpoint }
import ./helpers { Actor, accept, the_lead }
import ./main { play }
import ./people
import ./roster

with scenarios

fn max_the_lead() -> Actor {
  since = checkpoint()
  _ = the_lead().invite("Max", role: :lead)
  accept("Max", since)
}

test "a disabled lead's invitations become contributors', and keep their links and places"
    with test_tabs {
  play(() => {
    (lead, max, since) = (the_lead(), max_the_lead(), checkpoint())
    (sam, parser) = (max.invite("Sam", role: :lead), lead.add_module("parser"))
    max.set_role(max.invite("Eve"), :lead)
    _ = lead.invite("Hal", role: :lead)
    lead.appoint(parser, sam)

    for is_disabled in [true, false] {
      lead.client.send(Server.people.set_disabled(max.id, is_disabled))
      expect lead.accounts() == [
        "Eve: invited contributor",
        "Hal: invited lead",
        "Max: lead",
        "Project lead: lead",
        "Sam: invited contributor",
      ]
      module = lead.client.send(Server.roster.one(parser))
      expect module.cover is :covered and module.active_count == 1
    }

    joined_sam = accept("Sam", since)
    expect joined_sam.client.open_tab("/accounts").count(css("table")) == 0
    expect joined_sam.accounts() fails e and e.kind is :forbidden
    expect joined_sam.disable(lead) fails e and e.kind is :forbidden
    expect accept("Hal", since).accounts().has("Hal: lead")
  })
}

test "a demoted lead takes only the roles that they gave last, and any lead may give one again" {
  play(() => {
    (lead, max, since) = (the_lead(), max_the_lead(), checkpoint())
    sam = max.invite("Sam", role: :lead)
    for name in ["Eve", "Gil"] { _ = max.invite(name, role: :lead) }
    _ = accept("Gil", since)
    _ = lead.invite("Eve", role: :lead)
    lead.set_role(max, :contributor)
    expect lead.accounts() == [
      "Eve: invited lead",
      "Gil: lead",
      "Max: contributor",
      "Project lead: lead",
      "Sam: invited contributor",
    ]

    lead.set_role(sam, :lead)
    lead.disable(max)
    expect accept("Sam", since).accounts().has("Sam: lead")
  })
}

test "a lead's invitation that's sent just as they're put out is refused, or is a contributor's" {
  is_demoted = each(false, true)
  play(() => {
    (lead, max) = (the_lead(), max_the_lead())
    inviting = Server.people.invite("Sam", "sam@example.com", :lead)
    simulate(only: [], () => {
      (reply, _) = tasks.all(
        () => max.client.post_call(inviting),
        () => if is_demoted { lead.set_role(max, :contributor) } else { lead.disable(max) },
      )
      sams = lead.accounts().filter(it => it.starts_with("Sam"))
      if reply.status() == (if is_demoted { 403 } else { 401 }) {
        expect sams.is_empty()
      } else {
        expect sams == ["Sam: invited contributor"]
      }
    })
  })
}
