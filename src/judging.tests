// What a preview says of each row.
import random
import extra/data_table { Query }
import server/scenarios
import ./helpers { contributor, csv_file, days_ago, the_lead }
import ./imports { Counts }
import ./main { play }
import ./reviews

with scenarios

test "a row repeats a saved review or an earlier new row, by its link or else its subject" {
  play(() => {
    (lead, cy) = (the_lead(), contributor("Cy"))
    cy.review(lead.add_module("parser"), 9, subject: "Tidy")
    rows: [(Str, Bool)] = [
      ("2027-02-20,tidy,https://example.com/pull/9", false),
      ("2027-02-21,Fix typo,https://example.com/pull/1", true),
      ("2027-02-21,Fix typo,", false),
      ("2027-02-21,Fix typo,https://example.com/pull/2", true),
      ("2027-02-21T09:00:00Z,PR 1,https://example.com/pull/1", false),
      ("2027-02-21T23:30:00-05:00,PR 1,https://example.com/pull/1", true),
      // A repeat isn't saved, so nothing repeats it.
      ("2027-02-20,Other,https://example.com/pull/9", true),
    ]
    for size in 1..=rows.size {
      file = csv_file(rows[..size].map(row => "cy@example.com,parser,{row.0}"))
      new = rows[..size].count(row => row.1)
      expect lead.preview(file).counts == Counts { new, repeats: size - new, skipped: 0, bad: 0 }
    }

    expect lead.logged().size == 1
  })
}

test "a row is skipped for its reviewer, or else its module, before it can be bad" {
  play(() => {
    (lead, bo, _) = (the_lead(), contributor("Bo"), contributor("Cy"))
    (_, old_module) = (lead.add_module("parser"), lead.add_module("old"))
    lead.disable(bo)
    lead.archive(old_module)
    file = """
      reviewer,module,day,subject
      dependabot[bot],parser,2027-02-20,
      dependabot[bot],wasm,2027-02-20,Bump
      bo@example.com,parser,2027-02-20,Tidy
      cy@example.com,wasm,2027-02-20,Tidy
      cy@example.com,old,2027-02-20,Tidy
      cy@example.com,parser,2027-02-20,Tidy
      """
    preview = lead.preview(file)
    expect preview.counts == Counts { new: 1, repeats: 0, skipped: 5, bad: 0 }
    expect preview.skips.map(it => "{it.name} {it.reason.name} {it.rows}") == [
      "dependabot[bot] unknown_reviewer 2", "bo@example.com closed_reviewer 1",
      "wasm unknown_module 1", "old archived_module 1",
    ]
    expect lead.import_file(file) == preview.counts and lead.logged().size == 1
  })
}

test "any spelling finds an account or a module, and counts toward the same skip" {
  play(() => {
    lead = the_lead()
    (_, _, ed) = (lead.add_module("Net  HTTP"), lead.invite("Di"), lead.invite("Ed"))
    lead.withdraw(ed)
    preview = lead.preview(
      csv_file(
        [
          "LEAD@example.com,net http,2027-02-20,Tidy,",
          "Di@Example.com,NET \u{200b}HTTP,2027-02-20,Tidy,",
          "Di,net http,2027-02-20,Tidy,",
          "ed@example.com,net http,2027-02-20,Tidy,",
          "ED@example.com,net http,2027-02-20,Tidy,",
        ] + ["Web asm", "web  ASM", "web asm"].map(name => "di@example.com,{name},2027-02-20,Tidy,")
      )
    )
    expect preview.new_by_module.map(it => "{it.module} {it.rows}") == ["Net  HTTP 2"]
    expect preview.skips.map(it => "{it.name} {it.reason.name} {it.rows}")
      == ["Web asm unknown_module 3", "ed@example.com unknown_reviewer 2", "Di unknown_reviewer 1"]
  })
}

test "a bad row has its line and its reason" {
  play(() => {
    (lead, _) = (the_lead(), contributor("Cy"))
    _ = lead.add_module("parser")
    cells: [Text] = [
      "2027-03-01T23:59:59Z,{"é".repeat(200)},https://{"a".repeat(1_992)}",
      "2027-03-02,Ahead,",
      "2027-02-30,Never,",
      "2027-02-20, ,",
      "2027-02-20,Script,javascript:alert(1)",
      "2027-02-20,{"é".repeat(201)},",
      "2027-02-20,Long,https://{"a".repeat(1_993)}",
      "2027-03-01T23:30:00-05:00,Ahead in UTC,",
    ]
    preview = lead.preview(csv_file(cells.map(it => "cy@example.com,parser,{it}")))
    expect preview.counts == Counts { new: 1, repeats: 0, skipped: 0, bad: 7 }
    expect preview.first_bad.map(it => "{it.line}: {it.reason}") == [
      "3: That day hasn't come yet, in UTC.",
      "4: The day isn't a date such as 2027-02-21, or a time with its zone.",
      "5: It has no subject.",
      "6: The link has to start with https:// or http://, and fit in 2,000 bytes.",
      "7: The subject is over 200 characters.",
      "8: The link has to start with https:// or http://, and fit in 2,000 bytes.",
      "9: That day hasn't come yet, in UTC.",
    ]

    many = lead.preview(csv_file(List.filled(21, Text("cy@example.com,parser,soon,Tidy,"))))
    expect many.counts.bad == 21 and many.first_bad.size == 20 and many.first_bad[19].line == 21
  })
}

test "a row with several mistakes is bad for its day, or else for its subject" {
  play(() => {
    (lead, _) = (the_lead(), contributor("Ann"))
    _ = lead.add_module("parser")
    rows = ["2027-03-02", "2027-03-01"].map(day => "ann@example.com,parser,{day},\u{2800},ftp://x")
    expect lead.preview(csv_file(rows)).first_bad.map(it => copy it.reason)
      == ["That day hasn't come yet, in UTC.", "It has no subject."]
  })
}

test "a file of the largest size gets through, however much of it has to be escaped" {
  play(() => {
    (lead, start) = (the_lead(), "reviewer,module,day,subject\nbot,,,")
    full = start + "\u{1}".repeat(1_000_000 - start.size)
    expect lead.preview(full).counts.skipped == 1
    expect lead.preview("{full}\n") fails e
      and e.message == "That file is too large. It may have up to 1,000,000 bytes."
  })
}

test "a file adds just the reviews that the form would take, one by one" {
  var dice = random.new(each(1, 2, 3))
  subjects: [Str] = ["Fix typo", "FIX  typo", "Tidy", "https://example.com/1"]
  links: [Str] = ["", "https://example.com/1", "https://example.com/2", "https://example.com/3"]
  spaces: [Str] = ["", " ", "\t\r\n", "\u{a0}"]
  play(() => {
    (lead, names) = (the_lead(), ["ann", "bo"])
    people = names.map(name => contributor(name))
    (by_form, _) = (lead.add_module("by form"), lead.add_module("by file"))
    for _ in 0..8 {
      var rows = List<Text>(), taken = 0
      for _ in 0..8 {
        (who, age) = (dice.below(2), dice.below(3))
        subject = subjects[dice.below(4)]
        link: Text = "{spaces[dice.below(4)]}{links[dice.below(4)]}{spaces[dice.below(4)]}"
        if not (people[who].review(by_form, age, subject: subject, link: link) fails _) {
          taken += 1
        }

        rows.push("{names[who]}@example.com,by file,{days_ago(age)},{subject},\"{link}\"")
      }

      counts = lead.import_file(csv_file(rows))
      expect counts == Counts { new: taken, repeats: rows.size - taken, skipped: 0, bad: 0 }
    }

    log = lead.client.send(Server.reviews.list(Query { page_size: 100 })).rows
    [typed, loaded] = ["by form", "by file"].map(
      name => log
        .filter(it => it.module == name)
        .map(it => (copy it.reviewer, copy it.subject, copy it.link, it.done_on))
    ) else panic("there are two")
    expect typed == loaded
  })
}
