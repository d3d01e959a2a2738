// Importing reviews as a lead does it, on the page.
import test_tabs { BrowserTab, css }
import server/scenarios { wait }
import ./helpers { contributor, csv_file, second_lead, yes_button }
import ./imports { first_day, first_export }
import ./main { play }
import ./reviews

with scenarios, test_tabs

fn paste(tab: BrowserTab, file: Str) {
  tab.type("Or paste it", file)
  tab.click("Preview")
}

fn pick(tab: BrowserTab, bytes: [u8]) {
  tab.add_file("export.csv", "text/csv", bytes)
  tab.type(css("input[type=file]"), "export.csv")
}

test "a lead picks or pastes a file, previews it and saves it" {
  play(() => {
    (lead, is_pasted) = (first_day().lead, each(true, false))
    tab = lead.client.open_tab("/reviews")
    tab.click("Import reviews")
    for (counts, report) in [
      ("4 0 0 0", "Imported 4 new reviews, and left out 0 repeats and 0 skipped rows."),
      ("0 4 0 0", "Imported 0 new reviews, and left out 4 repeats and 0 skipped rows."),
    ] {
      if is_pasted { paste(tab, first_export) } else { pick(tab, "\u{feff}{first_export}") }
      expect tab.texts(css(".stats dd")).join(" ") == counts
      if counts == "4 0 0 0" {
        expect tab.texts(css(".new-rows td")) == ["docs", "1", "parser", "3"]
        expect lead.logged().is_empty()
      }

      tab.click("Save the import")
      expect tab.is_visible(report) and lead.logged().size == 4
      wait(1s)
    }
  })
}

test "the screen's own example can be imported" {
  play(() => {
    (lead, _) = (first_day().lead, contributor("Bo"))
    tab = lead.client.open_tab("/reviews/import")
    tab.click(css(".file-guide button"))
    paste(tab, tab.copied() else panic("nothing was copied"))
    expect tab.texts(css(".stats dd")) == ["2", "0", "0", "0"]
  })
}

test "the preview says whom to invite, and the report has the real counts" {
  play(() => {
    (project, bo) = (first_day(), contributor("Bo"))
    (lead, old_module) = (project.lead, project.lead.add_module("old"))
    lead.disable(bo)
    lead.archive(old_module)
    rows: [Str] = [
      "bo@example.com,parser", "dependabot[bot],parser", "dependabot[bot],wasm",
      "cy@example.com,wasm", "cy@example.com,old", ",parser", "cy@example.com,parser",
      "cy@example.com,docs",
    ]
    tab = lead.client.open_tab("/reviews/import")
    paste(tab, csv_file(rows.map(row => "{row},2027-02-20,Tidy,")))
    expect tab.texts(css(".stats dd")) == ["2", "0", "6", "0"]
    expect tab.texts(css(".skipped-rows td")).chunks(3).map(cells => cells.join(" | ")) == [
      "dependabot[bot] | No account has this address | 2",
      "bo@example.com | This account is closed | 1",
      "wasm | No module has this name | 1",
      "old | This module is archived | 1",
      "(blank) | No account has this address | 1",
    ]

    lead.archive(project.docs)
    tab.click("Save the import")
    expect tab.is_visible("Imported 1 new review, and left out 0 repeats and 7 skipped rows.")
  })
}

test "bad rows are named, and the pasted text is still there to mend" {
  play(() => {
    tab = first_day().lead.client.open_tab("/reviews/import")
    rows = List.filled_by(22, i => "cy@example.com,parser,2027-03-{(i + 1).zero_pad(2)},Tidy,")
    paste(tab, csv_file(rows))
    expect tab.texts(css(".stats dd")) == ["1", "0", "0", "21"]
    expect tab.texts(css(".bad-rows li"))
      == List.filled_by(20, i => "Line {i + 3}: That day hasn't come yet, in UTC.")
    expect tab.has_text(css(".bad-rows p"), "These are the first 20 of 21.")
    expect tab.is_disabled("Save the import")
    tab.click("Cancel")
    expect tab.value("Or paste it") == csv_file(rows)
  })
}

test "a file that's refused says why, and another can then be picked" {
  play(() => {
    tab = first_day().lead.client.open_tab("/reviews/import")
    pick(tab, [0xff, 0xfe, 0x41])
    expect tab.is_visible("That file couldn't be read as UTF-8 text.")
    pick(tab, List.filled(1_000_001, u8('a')))
    expect tab.is_visible("That file is too large. It may have up to 1,000,000 bytes.")
    paste(tab, "reviewer,module,subject")
    expect tab.is_visible("That file has no “day” column.")
    pick(tab, first_export)
    expect tab.is_visible("Preview of export.csv") and tab.count(css(".alert")) == 0
  })
}

test "an import is saved and reported once, whatever the network does" {
  play(() => {
    lead = first_day().lead
    tab = lead.client.open_tab("/reviews/import")
    paste(tab, first_export)
    tab.set_network(each(:lost_request(1), :lost_reply(1), :repeat(5s)))
    tab.click("Save the import")
    wait(45s)
    expect tab.is_visible("Imported 4 new reviews, and left out 0 repeats and 0 skipped rows.")
    expect lead.logged().size == 4 and lead.past_imports().size == 1
  })
}

test "a contributor isn't offered the screen, and can't open it" {
  play(() => {
    tab = first_day().cy.client.open_tab("/reviews")
    expect not tab.is_visible("Import reviews")
    tab.visit("/reviews/import")
    expect tab.is_visible("Go to the modules") and not tab.is_visible("Or paste it")
  })
}

test "past imports are listed newest first, and one is undone after confirming" {
  play(() => {
    (project, deputy) = (first_day(), second_lead())
    tab = deputy.client.open_tab("/reviews/import")
    expect tab.is_visible("Nothing has been imported yet.")
    _ = project.lead.import_file(first_export)
    project.cy.client.send(Server.reviews.delete(project.cy.newest_review_id()))
    wait(24h)
    _ = deputy.import_file(csv_file(["cy@example.com,docs,2027-03-02,Later,"]))
    tab.reload()
    cells = css(".past-imports td")
    [later, _, _, _, earlier, ..] = tab.texts(cells) else panic("there are two rows")
    expect later.starts_with("Mar 2, 2027") and earlier.starts_with("Mar 1, 2027")
    expect tab.texts(cells)
      == [later, "deputy", "1 of 1", "Undo", earlier, "Project lead", "3 of 4", "Undo"]

    undo = yes_button("Undo the import", is_destructive: true)
    for (answer, left) in [(Text("Cancel"), 4), (undo, 1)] {
      tab.click(css(".past-imports tr:last-child td button"))
      expect tab.has_text(css("dialog"), "This deletes its 3 remaining reviews.")
      tab.click(answer)
      expect deputy.logged().size == left
    }

    expect tab.texts(cells)[4..] == [earlier, "Project lead", "0 of 4", "Undone"]
  })
}
