// What becomes of a module when a maintainer's account is disabled, or their invitation withdrawn.
import server/scenarios { checkpoint, wait }
import ./helpers { Actor, contributor, the_lead }
import ./main { play }
import ./roster

with scenarios

fn summary(lead: Actor, module_id: Str) -> Text {
  module = lead.client.send(Server.roster.one(module_id))
  "{module.cover.name}, {module.active_count} active, {module.vacancies} to fill"
}

test "the last maintainer who can sign in isn't retired in favor of one who can't" {
  play(() => {
    (lead, ann, bo) = (the_lead(), contributor("Ann"), contributor("Bo"))
    parser = lead.add_module("parser")
    lead.list_veterans(parser, [ann])
    lead.appoint(parser, bo)
    lead.disable(bo)
    before_retiring = summary(lead, parser)
    expect lead.retire(parser, ann) is :blocked
    expect before_retiring == "at_risk, 0 active, 0 to fill"
    expect summary(lead, parser) == "vacant, 0 active, 1 to fill"
    wait(20s)

    since = checkpoint()
    lead.enable(bo)
    expect ann.standing_in(parser) is :emeritus
    expect summary(lead, parser) == "covered, 1 active, 0 to fill"
    wait(20s)
    expect since.outgoing_calls("MAIL ann@example.com").map(it => it.header("subject"))
      == ["You're now an emeritus maintainer of parser"]
  })
}

test "an archived module's waiting retirements are looked at when it's restored, and not before" {
  play(() => {
    (lead, ann, bo) = (the_lead(), contributor("Ann"), contributor("Bo"))
    parser = lead.add_module("parser")
    lead.list_veterans(parser, [ann])
    lead.appoint(parser, bo)
    lead.disable(bo)
    expect lead.retire(parser, ann) is :blocked
    lead.archive(parser)

    is_bo_back = each(true, false)
    if is_bo_back { lead.enable(bo) } else { lead.disable(ann) }
    expect lead.seat_of(ann.id, parser).value.standing is :retiring
    expect lead.remove(parser, bo) fails e and e.message == "parser has been archived."

    lead.restore(parser)
    expect lead.seat_of(ann.id, parser).value.standing is :emeritus
    expect summary(lead, parser)
      == if is_bo_back { "covered, 1 active, 0 to fill" } else { "vacant, 0 active, 1 to fill" }
  })
}

test "an invitation counts until it's withdrawn, and its place can then be removed" {
  play(() => {
    lead = the_lead()
    (ann, di, parser) =
      (contributor("Ann"), lead.invite("Di"), lead.add_module("parser", minimum: 2))
    for person in [ann, di] { lead.appoint(parser, person) }
    expect summary(lead, parser) == "covered, 2 active, 0 to fill"

    lead.withdraw(di)
    expect lead.enable(di) fails e and e.kind is :not_found
    expect summary(lead, parser) == "vacant, 1 active, 1 to fill"
    listed = lead.client.send(Server.roster.one(parser)).maintainers
    expect listed.map(it => "{it.name} {it.is_account_closed}") == ["Ann false", "Di true"]

    wait(24h * 30)
    same_lead = the_lead()  // A sign-in only lasts for 30 days.
    expect same_lead.retire(parser, di) fails e
      and e.message == "Di is active in parser, and only an idle maintainer can be retired."
    same_lead.remove(parser, di)
    expect same_lead.maintainer_names(parser) == ["Ann"] and same_lead.vacancies_in(parser) == 1
  })
}

test "closing an account lets its waiting retirement through, with no mail, and nobody else's" {
  play(() => {
    (lead, bo, is_invited) = (the_lead(), contributor("Bo"), each(false, true))
    ann = if is_invited { lead.invite("Ann") } else { contributor("Ann") }
    parser = lead.add_module("parser", minimum: 2)
    lead.list_veterans(parser, [ann, bo])
    expect [ann, bo].map(it => lead.retire(parser, it)) == [:blocked, :blocked]
    expect lead.vacancies_in(parser) == 2
    wait(20s)

    since = checkpoint()
    if is_invited { lead.withdraw(ann) } else { lead.disable(ann) }
    wait(20s)
    expect since.outgoing_calls("MAIL").is_empty()
    expect lead.seat_of(ann.id, parser).value.standing is :emeritus
    expect bo.standing_in(parser) is :retiring and lead.vacancies_in(parser) == 2

    lead.appoint(parser, contributor("Cy"))
    expect bo.standing_in(parser) is :retiring and lead.vacancies_in(parser) == 1
    lead.appoint(parser, contributor("Di"))
    expect bo.standing_in(parser) is :emeritus
    expect summary(lead, parser) == "covered, 2 active, 0 to fill"
  })
}

test "a closed account's retirement is never blocked, and its title is then kept like any other" {
  play(() => {
    (lead, ann) = (the_lead(), contributor("Ann"))
    parser = lead.add_module("parser")
    lead.list_veterans(parser, [ann])
    lead.disable(ann)
    expect lead.retire(parser, ann) is :retired and lead.vacancies_in(parser) == 1
    expect lead.remove(parser, ann) fails e
      and e.message == "An emeritus title can't be taken away."
  })
}

test "enabling an account lets the oldest retirement through, in each module that it helps" {
  play(() => {
    (lead, ann, bo, cy) = (the_lead(), contributor("Ann"), contributor("Bo"), contributor("Cy"))
    ids = ["parser", "lexer", "docs"].map(name => lead.add_module(name, minimum: 2))
    for id in ids { lead.list_veterans(id, [ann, bo]) }
    for id in ids[..2] { lead.appoint(id, cy) }
    lead.disable(cy)
    for (id, person) in [(0, ann), (1, bo), (2, ann), (0, bo), (1, ann)] {
      expect lead.retire(ids[id], person) is :blocked
      wait(1s)
    }

    lead.enable(cy)
    expect ids.map(id => lead.maintainer_names(id)) == [["Bo", "Cy"], ["Ann", "Cy"], ["Ann", "Bo"]]
    expect ids.map(id => lead.vacancies_in(id)) == [1, 1, 1]
  })
}
