import test_tabs { BrowserTab, css }
import server/scenarios { wait }
import ./helpers { contributor, csv_file, days_ago, the_lead, yes_button }
import ./imports { Counts }
import ./main { play }
import ./roster

with scenarios

test "a contributor logs a review, and is told about each mistake" with test_tabs {
  play(() => {
    (parser, ann) = (the_lead().add_module("parser"), contributor("Ann"))
    ann.review(parser, 0, subject: "#1 Old news")
    tab = ann.client.open_tab("/modules/{parser}")
    tab.click("Log a review")
    tab.type("What you reviewed", " #1 old NEWS")
    tab.type("Link (optional)", "javascript:alert(1)")
    tab.click("Log review")
    expect tab.is_visible("Enter a web address that starts with https://.")
    tab.type("Link (optional)", "https://forge.example/2")
    tab.click("Log review")
    expect tab.is_visible("You've already logged that review for that day.")
    tab.type("What you reviewed", "#2 Faster floats")
    tab.type("Day", "2027-03-02")
    tab.click("Log review")
    expect tab.is_visible("That day hasn't come yet, in UTC.")
    tab.type("Day", "2027-02-27")
    tab.click("Log review")

    tab.click("Reviews")
    expect tab.texts(css("tbody td")) == [
      "#1 Old news", "parser", "Ann", "Mar 1, 2027", "", "#2 Faster floats", "parser", "Ann",
      "Feb 27, 2027", "",
    ]
    expect tab.attribute("#2 Faster floats", "href") == "https://forge.example/2"
  })
}

const first_link: Link = "https://example.com/pull/1"

test "two changes with one title both count, and one change under two titles doesn't" {
  play(() => {
    (parser, ann) = (the_lead().add_module("parser"), contributor("Ann"))
    refusal = "You've already logged that review for that day."
    ann.review(parser, 0, subject: "Fix typo", link: first_link)
    ann.review(parser, 0, subject: "Fix typo", link: "https://example.com/pull/2")
    expect ann.review(parser, 0, subject: "PR 1", link: first_link) fails e
      and e.message == refusal
      and e.field == "link"
    expect ann.review(parser, 0, subject: "fix typo") fails e
      and e.message == refusal
      and e.field == "subject"
    ann.review(parser, 1, subject: "PR 1", link: first_link)
    expect ann.client.send(Server.roster.one(parser)).successors.map(it => it.recent_reviews) == [3]
  })
}

test "a link only repeats the same text, from the same person in the same module" {
  play(() => {
    (lead, ann) = (the_lead(), contributor("Ann"))
    (parser, lexer) = (lead.add_module("parser"), lead.add_module("lexer"))
    ann.review(parser, 0, link: first_link)
    ann.review(lexer, 0, link: first_link)
    lead.review(parser, 0, link: first_link)
    ann.review(parser, 0, link: "https://example.com/PULL/1")
    ann.review(parser, 0, link: "https://example.com/pull/1/")
    for subject in ["No link", "Nor here"] { ann.review(parser, 0, subject: subject) }
    expect ann.client.send(Server.reviews.list(Query {})).total == 7
  })
}

test "a review is logged once, whatever the network does" with test_tabs {
  play(() => {
    (parser, ann) = (the_lead().add_module("parser"), contributor("Ann"))
    tab = ann.client.open_tab("/modules/{parser}")
    tab.click("Log a review")
    tab.type("What you reviewed", "#1")
    tab.set_network(each(:lost_request(1), :lost_reply(1), :repeat(5s)))
    tab.click("Log review")
    wait(45s)
    expect ann.client.send(Server.reviews.list(Query {})).total == 1
    expect not tab.is_visible("Log review")
  })
}

test "the log is filtered, searched, sorted and paged" with test_tabs {
  play(() => {
    (lead, ann) = (the_lead(), contributor("Ann"))
    (parser, lexer) = (lead.add_module("parser"), lead.add_module("lexer"))
    ann.review(parser, 3, subject: "floats")
    ann.review(lexer, 1, subject: "tabs")
    lead.review(parser, 2, subject: "hex floats")
    tab = ann.client.open_tab("/reviews")
    expect tab.texts(css(".subject")) == ["tabs", "hex floats", "floats"]
    tab.visit("/reviews?filter=module:{parser},reviewer:{ann.id}")
    expect tab.texts(css(".subject")) == ["floats"]
    tab.visit("/reviews?search=FLOAT&sort=done_on")
    expect tab.texts(css(".subject")) == ["floats", "hex floats"]
    second = ann.client.send(Server.reviews.list(Query { page: 2, page_size: 2 }))
    expect second.total == 3 and second.rows.map(it => it.done_on) == [days_ago(3)]
  })
}

test "only its reviewer or a lead can delete a review" with test_tabs {
  play(() => {
    (lead, ann, bo) = (the_lead(), contributor("Ann"), contributor("Bo"))
    ann.review(lead.add_module("parser"), 0, subject: "floats")
    deleting = Server.reviews.delete(ann.newest_review_id())
    expect not bo.client.open_tab("/reviews").is_visible("Delete floats")
    expect bo.client.send(deleting) fails e and e.message == "That's someone else's review."

    tab = (if each(true, false) { ann } else { lead }).client.open_tab("/reviews")
    tab.click("Delete floats")
    tab.click(yes_button("Delete", is_destructive: true))
    expect tab.is_visible("Nobody has logged a review yet.")
    expect ann.client.send(deleting) fails e
      and e.message == "That review has already been deleted."
  })
}

test "spaces around a link are ignored, in the form as in a file" with test_tabs {
  play(() => {
    (lead, bo) = (the_lead(), contributor("Bo"))
    parser = lead.add_module("parser")
    tab = bo.client.open_tab("/modules/{parser}")
    log_by_form(tab, "Tidy up", "https://example.com/1 ")
    for space in ["", " "] {
      file = csv_file(["bo@example.com,parser,2027-03-01,PR 1,https://example.com/1{space}"])
      expect lead.import_file(file) == Counts { new: 0, repeats: 1, skipped: 0, bad: 0 }
      log_by_form(tab, "PR 1", "{space}https://example.com/1")
      expect tab.is_visible("You've already logged that review for that day.")
      tab.click("Cancel")
    }

    log_by_form(tab, "Other", " https://example.com/2")
    log_by_form(tab, "Third", "  ")
    expect bo.logged().map(it => "{it.subject}: {it.link else "no link"}")
      == ["Third: no link", "Other: https://example.com/2", "Tidy up: https://example.com/1"]
    expect bo.client.send(Server.roster.one(parser)).successors.map(it => it.recent_reviews) == [3]
  })
}

fn log_by_form(tab: BrowserTab, subject: Str, link: Str) {
  tab.click("Log a review")
  tab.type("What you reviewed", subject)
  tab.type("Link (optional)", link)
  tab.click("Log review")
}

test "a link is judged without the spaces around it" {
  play(() => {
    (parser, ann) = (the_lead().add_module("parser"), contributor("Ann"))
    longest: Text = "https://{"a".repeat(1_992)}"
    for link in [" {longest}a", " javascript:alert(1)", "see https://example.com/1"] {
      expect ann.review(parser, 0, link: link) fails e and e.field == "link"
    }

    ann.review(parser, 0, link: "\t{longest}\r\n")
    expect ann.logged().map(it => it.link else "") == [longest]
  })
}

test "a review with several mistakes is told of one" {
  play(() => {
    (lead, ann) = (the_lead(), contributor("Ann"))
    parser = lead.add_module("parser")
    lead.archive(parser)
    expect ann.review(parser, -1, subject: "\u{2800}", link: "ftp://x") fails e
      and e.message == "Say what you reviewed."
    expect ann.review(parser, -1, subject: "Tidy", link: "ftp://x") fails e
      and e.message == "Enter a web address that starts with https://."
    expect ann.review(parser, -1, subject: "Tidy") fails e
      and e.message == "parser has been archived."
    lead.restore(parser)
    expect ann.review(parser, -1, subject: "Tidy") fails e
      and e.message == "That day hasn't come yet, in UTC."
  })
}

test "a review that repeats two is refused for what it shares with the one that was logged first" {
  play(() => {
    (parser, ann, bo) = (the_lead().add_module("parser"), contributor("Ann"), contributor("Bo"))
    link = "https://example.com/1"
    ann.review(parser, 0, subject: "Tidy")
    for person in [ann, bo] { person.review(parser, 0, subject: "Other", link: link) }
    bo.review(parser, 0, subject: "Tidy")
    for (person, field) in [(ann, "subject"), (bo, "link")] {
      expect person.review(parser, 0, subject: "Tidy", link: link) fails e
        and e.message == "You've already logged that review for that day."
        and e.field == field
    }
  })
}
