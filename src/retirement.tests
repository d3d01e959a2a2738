import tasks
import server/scenarios { kill, start, wait }
import ./helpers { contributor, second_lead, the_lead }
import ./main { play }
import ./places
import ./reviews

with scenarios

test "a retirement is from one module, and leaves the person's other places alone" {
  play(() => {
    (lead, ann) = (the_lead(), contributor("Ann"))
    (parser, lexer) = (lead.add_module("parser"), lead.add_module("lexer"))
    for module_id in [parser, lexer] { lead.list_veterans(module_id, [ann, lead]) }
    expect lead.retire(parser, ann) is :retired
    expect ann.standing_in(parser) is :emeritus and ann.standing_in(lexer) is :idle
    expect lead.maintainer_names(parser) == ["Project lead"] and lead.vacancies_in(parser) == 0
  })
}

test "only a lead retires someone, and only once, and only if they're idle" {
  play(() => {
    (lead, ann, bo) = (the_lead(), contributor("Ann"), contributor("Bo"))
    parser = lead.add_module("parser", minimum: 2)
    lead.list_veterans(parser, [ann, bo])
    bo.review(parser, 89)
    expect lead.retire(parser, bo) fails e
      and e.message == "Bo is active in parser, and only an idle maintainer can be retired."
    expect bo.retire(parser, ann) fails e and e.kind is :forbidden
    expect lead.retire(parser, ann) is :blocked
    expect lead.retire(parser, ann) fails e
      and e.message == "Ann's retirement has already been saved."
    expect ann.call_off(parser, ann) fails e and e.kind is :forbidden
    expect lead.call_off(parser, bo) fails e and e.message == "Bo isn't waiting to retire."
  })
}

test "of two retirements that are saved at once, one becomes a vacancy" {
  play(() => {
    (leads, idlers) = ([the_lead(), second_lead()], [contributor("Ann"), contributor("Bo")])
    parser = leads[0].add_module("parser")
    leads[0].list_veterans(parser, idlers)
    retiring = idlers.map(idler => Server.retirement.retire(idler.seat_in(parser)))
    simulate(only: [], () => {
      outcomes = tasks.map_index(2, i => leads[i].client.send(retiring[i]))
      expect outcomes.has(:retired) and outcomes.has(:blocked)
    })

    expect leads[0].maintainer_names(parser).size == 1 and leads[0].vacancies_in(parser) == 1
  })
}

test "a retirement is saved once, even if the server crashes or its disk fails" {
  play(() => {
    (lead, ann) = (the_lead(), contributor("Ann"))
    parser = lead.add_module("parser")
    lead.list_veterans(parser, [ann, lead])
    (same_call, retiring) = (
      lead.client.with_header("idempotency-key", "k1"),
      Server.retirement.retire(ann.seat_in(parser)),
    )
    _ = simulate(() => same_call.post_call(retiring))
    expect same_call.send(retiring) is :retired
    expect lead.maintainer_names(parser) == ["Project lead"]
  })
}

test "blocked retirements outlast a restart, and go through oldest first" {
  play(() => {
    (lead, ann, bo) = (the_lead(), contributor("Ann"), contributor("Bo"))
    (first, second) = if each(true, false) { (ann, bo) } else { (bo, ann) }
    parser = lead.add_module("parser", minimum: 2)
    lead.list_veterans(parser, [first, second])
    expect lead.retire(parser, first) is :blocked
    wait(1s)
    expect lead.retire(parser, second) is :blocked
    kill()
    start([])
    expect lead.vacancies_in(parser) == 2

    lead.appoint(parser, lead)
    expect first.standing_in(parser) is :emeritus and second.standing_in(parser) is :retiring
    expect lead.vacancies_in(parser) == 1

    lead.change_settings(parser, settings => settings.minimum = 1)
    expect second.standing_in(parser) is :emeritus and lead.vacancies_in(parser) == 0
  })
}

test "a blocked retirement is called off once the maintainer is active in that module" {
  play(() => {
    (lead, ann) = (the_lead(), contributor("Ann"))
    (parser, lexer) = (lead.add_module("parser"), lead.add_module("lexer"))
    lead.list_veterans(parser, [ann])
    _ = lead.retire(parser, ann)
    ann.review(lexer, 0)
    ann.review(parser, 90)
    expect ann.standing_in(parser) is :retiring and lead.vacancies_in(parser) == 1

    if each(true, false) {
      ann.review(parser, 0)
    } else {
      lead.change_settings(parser, settings => settings.window_days = 365)
    }

    expect lead.vacancies_in(parser) == 0
    lead.appoint(parser, lead)
    expect ann.standing_in(parser) is :active
  })
}

test "a decision from a screen that's out of date is refused" {
  play(() => {
    (lead, ann, bo) = (the_lead(), contributor("Ann"), contributor("Bo"))
    parser = lead.add_module("parser")
    lead.list_veterans(parser, [ann, bo, lead])
    (idle_ann, idle_bo) = (ann.seat_in(parser), bo.seat_in(parser))
    ann.review(parser, 0)
    _ = lead.retire(parser, bo)
    expect lead.client.send(Server.retirement.retire(idle_ann)) fails e
      and e.message == "Nothing was saved, since Ann is now active in parser."
    expect lead.client.send(Server.places.remove(idle_bo)) fails e
      and e.message == "Nothing was saved, since Bo is now emeritus in parser."
    expect lead.remove(parser, bo) fails e and e.message == "An emeritus title can't be taken away."
  })
}

test "nobody can call off their retirement with a review, and then delete it" {
  play(() => {
    (lead, ann) = (the_lead(), contributor("Ann"))
    parser = lead.add_module("parser")
    lead.list_veterans(parser, [ann])
    _ = lead.retire(parser, ann)
    ann.review(parser, 90)
    ann.client.send(Server.reviews.delete(ann.newest_review_id()))
    ann.review(parser, 0)
    expect ann.client.send(Server.reviews.delete(ann.newest_review_id())) fails e
      and e.kind is :forbidden
  })
}

test "only a review inside the module's own window calls off a retirement, and is then kept" {
  play(() => {
    (lead, ann, days) = (the_lead(), contributor("Ann"), each(30, 120))
    parser = lead.add_module("parser", window_days: days)
    lead.list_veterans(parser, [ann])
    _ = lead.retire(parser, ann)

    // The last review comes once she's active again, so nothing rests on it.
    for (age, vacancies, is_kept) in [(days, 1, false), (days - 1, 0, true), (0, 0, false)] {
      ann.review(parser, age)
      expect lead.vacancies_in(parser) == vacancies
      expect is_kept == (ann.client.send(Server.reviews.delete(ann.newest_review_id())) fails _)
    }
  })
}

test "a retirement and a removal that are saved at once leave a maintainer" {
  play(() => {
    (lead, deputy, ann, bo) = (the_lead(), second_lead(), contributor("Ann"), contributor("Bo"))
    parser = lead.add_module("parser")
    lead.list_veterans(parser, [ann, bo])
    (retiring, removing) =
      (Server.retirement.retire(ann.seat_in(parser)), Server.places.remove(bo.seat_in(parser)))
    are_saved = at_once(() => _ = lead.client.send(retiring), () => deputy.client.send(removing))

    expect are_saved[0]
    expect lead.maintainer_names(parser) == [if are_saved[1] { "Ann" } else { "Bo" }]
    expect lead.vacancies_in(parser) == if are_saved[1] { 1 } else { 0 }
  })
}

test "a retirement and a closing that are saved at once both succeed, and leave a vacancy" {
  play(() => {
    (lead, deputy, ann, bo) = (the_lead(), second_lead(), contributor("Ann"), contributor("Bo"))
    parser = lead.add_module("parser")
    lead.list_veterans(parser, [ann, bo])
    retiring = Server.retirement.retire(ann.seat_in(parser))
    expect at_once(() => _ = lead.client.send(retiring), () => deputy.disable(bo)) == [true, true]
    expect lead.vacancies_in(parser) == 1

    // Either way, enabling Bo leaves him alone in the module.
    deputy.enable(bo)
    expect lead.maintainer_names(parser) == ["Bo"] and lead.vacancies_in(parser) == 0
  })
}

test "a review that's saved along with a successor either keeps the place, or earns it back" {
  play(() => {
    (lead, ann) = (the_lead(), contributor("Ann"))
    parser = lead.add_module("parser")
    lead.list_veterans(parser, [ann])
    _ = lead.retire(parser, ann)
    expect at_once(() => ann.review(parser, 0), () => lead.appoint(parser, lead)) == [true, true]

    if ann.standing_in(parser) is not :active { ann.trade_back(parser) }
    expect lead.maintainer_names(parser) == ["Ann", "Project lead"]
    expect lead.vacancies_in(parser) == 0
  })
}

// Makes both calls at the same time, in varying orders, and says which of them succeeded.
fn at_once(first: fn() fails calls.CallError, second: fn() fails calls.CallError) -> List<Bool> {
  simulate(only: [], () => tasks.map_index(2, i => {
    if i == 0 { not (first() fails _) } else { not (second() fails _) }
  }))
}
