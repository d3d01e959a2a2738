// What becomes of a module when a maintainer's account is disabled, or their invitation withdrawn.
import server/scenarios { checkpoint, wait }
import ./helpers { Actor, contributor, the_lead }
import ./main { play }
import ./roster

with scenarios

fn summary(lead: Actor, module_id: Str) -> Text {
  module = lead.client.send(Server.roster.one(module_id))
  "{module.cover.name}, {module.active_count} active, {module.vacancies} to fill"
}

test "the last maintainer who can sign in isn't retired in favor of one who can't" {
  play(() => {
    (lead, ann, bo) = (the_lead(), contributor("Ann"), contributor("Bo"))
    parser = lead.add_module("parser")
    lead.list_veterans(parser, [ann])
    lead.appoint(parser, bo)
    lead.disable(bo)
    before_retiring = summary(lead, parser)
    expect lead.retire(parser, ann) is :blocked
    expect before_retiring == "at_risk, 0 active, 0 to fill"
    expect summary(lead, parser) == "vacant, 0 active, 1 to fill"
    wait(20s)

    since = checkpoint()
    lead.enable(bo)
    expect ann.standing_in(parser) is :emeritus
    expect summary(lead, parser) == "covered, 1 active, 0 to fill"
    wait(20s)
    expect since.outgoing_calls("MAIL ann@example.com").map(it => it.header("subject"))
      == ["You're now an emeritus maintainer of parser"]
  })
}
