import tasks
import test_tabs { css }
import extra/data_table { Query }
import server/scenarios { anonymous }
import ./helpers { Actor, contributor, csv_file, second_lead, the_lead }
import ./main { play }
import ./reviews
import ./roster

with scenarios

pub const first_export = """
  Day,Reviewer,Module,Subject,Link,Stars
  2026-12-02,ANN@example.com, Parser ,"Fix ""a, b\"\"\",https://example.com/pull/1,3
  2026-12-01,ann@example.com,docs,Old guide,,1
  2027-02-20,di@example.com,parser,Tidy,,2
  2027-02-20,cy@example.com,parser,Tidy,,2
  """

pub data Project { lead: Actor, ann: Actor, cy: Actor, parser: Text, docs: Text }

// Ann is a veteran in both modules, and Di hasn't answered her invitation.
pub fn first_day() -> Project {
  (lead, ann, cy) = (the_lead(), contributor("Ann"), contributor("Cy"))
  _ = lead.invite("Di")
  (parser, docs) = (lead.add_module("parser"), lead.add_module("docs"))
  for id in [parser, docs] { lead.list_veterans(id, [ann]) }
  Project { lead, ann, cy, parser, docs }
}

fn counts(new: Int = 0, repeats: Int = 0, skipped: Int = 0) -> Counts {
  Counts { new, repeats, skipped, bad: 0 }
}

fn ranking(lead: Actor, module_id: Str) -> List<Text> {
  lead.client.send(Server.roster.one(module_id)).successors
    .map(it => "{it.name} {it.recent_reviews} {it.last_review else panic("they've reviewed")}")
}

test "imported reviews keep people active and rank them, and aren't added twice" {
  play(() => {
    Project { lead, ann, parser, docs, .. } = first_day()
    preview = lead.preview(first_export)
    expect preview.counts == counts(new: 4) and lead.logged().is_empty()
    expect preview.new_by_module.map(it => "{it.module} {it.rows}") == ["docs 1", "parser 3"]

    expect lead.import_file(first_export) == counts(new: 4)
    expect lead.client.send(Server.roster.one(parser)).maintainers[0].days_left == 1
    expect ann.standing_in(docs) is :idle
    expect ranking(lead, parser) == ["Di 1 2027-02-20", "Cy 1 2027-02-20"]

    expect lead.import_file(first_export) == counts(repeats: 4) and lead.logged().size == 4
    expect lead.past_imports().size == 1
    appointed = "Project lead appointed Ann."
    expect lead.history_of(parser)[..2] == ["Project lead imported 3 reviews.", appointed]
    expect lead.history_of(docs)[..2] == ["Project lead imported 1 review.", appointed]
  })
}

test "wherever an imported review is listed, it says who imported it" with test_tabs {
  play(() => {
    Project { lead, ann, cy, parser, .. } = first_day()
    _ = lead.import_file(first_export)
    ann.review(parser, 0, subject: "By hand")
    tab = cy.client.open_tab("/reviews?filter=module:{parser},reviewer:{ann.id}")
    (fix, mark) = (`Fix "a, b"`, "Imported by Project lead")
    expect tab.texts(css("td :is(.subject, .imported-by, .name)"))
      == ["By hand", "Ann", fix, mark, "Ann"]

    listed = css(".latest-reviews :is(.subject, .imported-by)")
    tab.visit("/people/{ann.id}")
    expect tab.texts(listed) == ["By hand", fix, mark, "Old guide", mark]
    tab.visit("/modules/{parser}")
    expect tab.texts(listed) == ["By hand", "Tidy", mark, "Tidy", mark, fix, mark]
  })
}

test "saving leaves out the repeats and the skipped rows" {
  play(() => {
    Project { lead, cy, parser, .. } = first_day()
    cy.review(parser, 9, subject: "Tidy")
    file = csv_file([
      "cy@example.com,parser,2027-02-20,tidy,https://example.com/pull/9",
      "cy@example.com,parser,2027-02-21,Fix typo,https://example.com/pull/1",
      "cy@example.com,parser,2027-02-21,Fix typo,",
      "cy@example.com,parser,2027-02-21,Fix typo,https://example.com/pull/2",
      "cy@example.com,parser,2027-02-21T09:00:00Z,PR 1,https://example.com/pull/1",
      "cy@example.com,parser,2027-02-21T23:30:00-05:00,PR 1,https://example.com/pull/1",
      "dependabot[bot],parser,2027-02-20,,",
    ])
    expect lead.import_file(file) == counts(new: 3, repeats: 3, skipped: 1)
    expect ranking(lead, parser) == ["Cy 4 2027-02-22"]
    expect cy.review(parser, 8, subject: "fix typo") fails e
      and e.message == "You've already logged that review for that day."

    lead.undo(lead.past_imports()[0])
    expect ranking(lead, parser) == ["Cy 1 2027-02-20"]
  })
}

test "a withdrawn invitation's rows are skipped, and are new again for a second invitation" {
  play(() => {
    lead = the_lead()
    (parser, eve) = (lead.add_module("parser"), lead.invite("Eve"))
    file = csv_file(["eve@example.com,parser,2027-03-01,Tidy,"])
    expect lead.import_file(file) == counts(new: 1)
    lead.withdraw(eve)
    preview = lead.preview(file)
    expect preview.counts == counts(skipped: 1) and preview.skips[0].reason is :unknown_reviewer

    _ = lead.invite("Eve")
    expect lead.import_file(file) == counts(new: 1)
    expect lead.logged().map(it => "{it.subject} by {it.reviewer}")
      == ["Tidy by Eve", "Tidy by Eve"]
    expect ranking(lead, parser) == ["Eve 1 2027-03-01"]
  })
}

test "one bad row or one row too many stops the whole import" {
  play(() => {
    lead = first_day().lead
    rows = List.filled_by(5_001, i => "cy@example.com,parser,2027-02-20,#{i},")
    expect lead.import_file(csv_file([rows[0], "cy@example.com,parser,2027-03-02,Tidy,"])) fails e
      and e.message == "Nothing was imported, because of line 3. That day hasn't come yet, in UTC."
    expect lead.import_file("reviewer,module,subject\ncy@example.com,parser,Tidy") fails e
      and e.message == "That file has no “day” column."
    expect lead.import_file(csv_file(rows)) fails e
      and e.message == "That file is too large. It may have up to 5,000 rows."
    expect lead.logged().is_empty() and lead.past_imports().is_empty()

    expect lead.import_file(csv_file(rows[..5_000])) == counts(new: 5_000)
    expect lead.client.send(Server.reviews.list(Query {})).total == 5_000
  })
}

// Ann is emeritus in the parser, and Bo waits to retire from it. Returns Bo too.
fn after_two_retirements() -> (Project, Actor) {
  (project, bo) = (first_day(), contributor("Bo"))
  project.lead.list_veterans(project.parser, [bo])
  expect [project.ann, bo].map(it => project.lead.retire(project.parser, it))
    == [:retired, :blocked]
  (project, bo)
}

fn Actor.delete_review(self, subject: Str) {
  found = @logged().first_where(it => it.subject == subject and it.reviewer_id == @id)
  @client.send(Server.reviews.delete((found else panic("not listed")).id))
}

test "imported reviews earn a return, call off a retirement, and an undo restarts no retirement" {
  play(() => {
    (Project { lead, ann, parser, .. }, bo) = after_two_retirements()
    _ = lead.import_file(csv_file([
      "ann@example.com,parser,2027-02-28,A,", "bo@example.com,parser,2026-12-01,A,",
    ]))
    expect [ann, bo].map(it => it.standing_in(parser)) == [:emeritus, :retiring]
    _ = lead.import_file(csv_file(["ann@example.com,parser,2027-03-01,B,"]))
    expect [ann, bo].map(it => it.standing_in(parser)) == [:may_return, :retiring]
    file_c = csv_file(["bo@example.com,parser,2026-12-02,C,"])
    _ = lead.import_file(file_c)
    expect lead.client.send(Server.roster.one(parser)).cover is :covered
    expect lead.history_of(parser)[..2]
      == ["Bo is active again, so their retirement is off.", "Project lead imported 1 review."]

    expect bo.delete_review("C") fails e and e.kind is :forbidden
    bo.delete_review("A")
    [c, b, a] = lead.past_imports() else panic("there were three")
    expect [a, b, c].map(it => (it.remaining, it.added)) == [(1, 2), (1, 1), (1, 1)]

    lead.undo(c)
    expect bo.standing_in(parser) is :idle and lead.vacancies_in(parser) == 0
    expect lead.client.send(Server.roster.one(parser)).cover is :at_risk
    expect lead.undo(c) fails e and e.message == "That import has already been undone."

    lead.archive(parser)
    lead.undo(b)
    expect lead.history_of(parser)[0] == "Project lead undid an import, which deleted 1 review."
    lead.restore(parser)
    expect ann.standing_in(parser) is :emeritus
    expect lead.logged().map(it => "{it.reviewer} {it.subject}") == ["Ann A"]
    expect lead.import_file(file_c) == counts(new: 1)
  })
}

test "only the first row that calls off a retirement is relied on" {
  play(() => {
    (Project { lead, .. }, bo) = after_two_retirements()
    rows: [Str] = [
      "docs,2027-02-01,Elsewhere", "parser,2026-12-01,Old", "parser,2027-01-01,First",
      "parser,2027-02-01,Second",
    ]
    _ = lead.import_file(csv_file(rows.map(row => "bo@example.com,{row},")))
    expect bo.logged().filter(it => not it.may_delete).map(it => copy it.subject) == ["First"]
  })
}

test "its holder can trade a title back for an imported review, and an undo reverses no return" {
  play(() => {
    (Project { lead, ann, parser, .. }, _) = after_two_retirements()
    _ = lead.import_file(csv_file(["ann@example.com,parser,2027-03-01,B,"]))
    ann.trade_back(parser)
    expect lead.maintainer_names(parser) == ["Ann"]
    expect ann.logged().map(it => (copy it.imported_by, it.may_delete))
      == [(some("Project lead"), false)]

    lead.undo(lead.past_imports()[0])
    expect ann.logged().is_empty() and lead.maintainer_names(parser) == ["Ann"]
  })
}

test "of two leads who save the same file at once, one is told that it's all repeats" {
  play(() => {
    leads = [first_day().lead, second_lead()]
    for lead in leads { expect lead.preview(first_export).counts == counts(new: 4) }
    simulate(only: [], () => {
      reports = tasks.map_index(2, i => leads[i].import_file(first_export))
      expect reports.has(counts(new: 4)) and reports.has(counts(repeats: 4))
    })

    expect leads[0].logged().size == 4 and leads[0].past_imports().size == 1
  })
}

test "saving goes by what's true then, and not at the preview" {
  play(() => {
    Project { lead, docs, .. } = first_day()
    expect lead.preview(first_export).counts == counts(new: 4)
    lead.archive(docs)
    expect lead.import_file(first_export) == counts(new: 3, skipped: 1)
  })
}

test "an import is saved whole or not at all, even if the server crashes or its disk fails" {
  play(() => {
    Project { lead, parser, docs, .. } = first_day()
    (same_call, saving) =
      (lead.client.with_header("idempotency-key", "k1"), Server.imports.save(first_export))
    _ = simulate(() => same_call.post_call(saving))
    saved = (
      lead.logged().size,
      lead.history_of(parser).size,
      lead.history_of(docs).size,
      lead.past_imports().size,
    )
    expect saved == (0, 2, 2, 0) or saved == (4, 3, 3, 1)
    expect same_call.send(saving) == counts(new: 4) and lead.logged().size == 4
  })
}

test "an undo is saved whole or not at all, even if the server crashes or its disk fails" {
  play(() => {
    Project { lead, parser, docs, .. } = first_day()
    _ = lead.import_file(first_export)
    undoing = Server.imports.undo(lead.past_imports()[0].id)
    _ = simulate(() => lead.client.post_call(undoing))
    saved = (lead.logged().size, lead.history_of(parser).size, lead.history_of(docs).size)
    expect saved == if lead.past_imports()[0].is_undone { (0, 4, 4) } else { (4, 3, 3) }
  })
}

test "any lead may undo an import, and only the modules that lose reviews say so" {
  play(() => {
    (Project { lead, ann, parser, docs, .. }, deputy) = (first_day(), second_lead())
    _ = lead.import_file(first_export)
    ann.delete_review("Old guide")
    ann.review(docs, 90, subject: "Old guide")
    deputy.undo(deputy.past_imports()[0])
    expect lead.logged().map(it => (copy it.subject, copy it.imported_by)) == [("Old guide", none)]
    expect lead.history_of(parser)[0] == "deputy undid an import, which deleted 3 reviews."
    expect lead.history_of(docs)[0] == "Project lead imported 1 review."
    expect lead.past_imports().map(it => "{it.lead} {it.remaining} {it.is_undone}")
      == ["Project lead 0 true"]
  })
}

test "of two leads who undo the same import at once, one is refused" {
  play(() => {
    Project { lead, parser, .. } = first_day()
    _ = lead.import_file(first_export)
    (leads, past) = ([lead, second_lead()], lead.past_imports())
    simulate(only: [], () => {
      are_refused = tasks.map_index(2, i => leads[i].undo(past[0]) fails _)
      expect are_refused.has(true) and are_refused.has(false)
    })

    expect lead.logged().is_empty()
    expect lead.history_of(parser).count(line => line.contains("undid")) == 1
  })
}

test "only a lead previews, saves, lists or undoes an import" {
  play(() => {
    Project { lead, cy, .. } = first_day()
    _ = lead.import_file(first_export)
    file = csv_file(["cy@example.com,parser,2027-02-21,Mine,"])
    for (client, status) in [(copy cy.client, 403), (anonymous(), 401)] {
      replies = [
        client.post_call(Server.imports.preview(file)),
        client.post_call(Server.imports.save(file)),
        client.post_call(Server.imports.list()),
        client.post_call(Server.imports.undo(lead.past_imports()[0].id)),
      ]

      for reply in replies { expect reply.status() == status }
    }

    expect lead.logged().size == 4
  })
}
