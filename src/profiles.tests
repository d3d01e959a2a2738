import test_tabs { css }
import server/scenarios
import ./helpers { contributor, the_lead }
import ./main { play }
import ./sample { sample_project }

with scenarios

test "a contributor sees their standing in each module, and returns to one" with test_tabs {
  play(() => {
    tab = sample_project().tomas.client.open_tab("/")
    tab.click("Your places")
    expect tab.texts(css(".places .module-name, .places .recent b, .places .standing"))
      == ["crypto", "3", "Active", "docs", "1", "Can return", "parser", "0", "Waiting to retire"]
    expect tab.texts(css(".prospects .module-name, .prospects small"))
      == ["net/http", "Ranked 1 of 1"]
    expect tab.texts(css(".latest-reviews small"))[..2]
      == ["docs · Mar 1, 2027", "net/http · Feb 25, 2027"]
    tab.click("Return to docs")
    expect tab.texts(css(".places .standing")) == ["Active", "Active", "Waiting to retire"]
    tab.click("See 14 reviews in the log")
    expect tab.count(css(".subject")) == 14
  })
}

test "a name leads to that person's page, which has no buttons for anyone else" with test_tabs {
  play(() => {
    project = sample_project()
    tab = project.priya.client.open_tab("/modules/{project.parser}")
    expect tab.texts(css(".latest-reviews small"))[..2]
      == ["Priya Raman · Feb 28, 2027", "Mei Lin · Feb 27, 2027"]
    expect tab.is_visible("See 31 reviews in the log")
    tab.click("Kofi Mensah")
    expect tab.texts(css(".prospects .module-name, .prospects small, .prospects b"))
      == ["parser", "Ranked 2 of 3", "3"]
    expect tab.texts(css(".standing")) == ["Idle in 9 days"]
    tab.visit("/people/{project.tomas.id}")
    expect tab.is_visible("Can return") and tab.count(css("main button")) == 0
  })
}

test "a person's page and their reminders go by each module's own window" with test_tabs {
  play(() => {
    (lead, ann) = (the_lead(), contributor("Ann"))

    // With 90 days, the reviews in the brief modules would count, and the others wouldn't.
    for (name, window_days, age) in [("brief", 30, 30), ("long", 120, 100)] {
      held = lead.add_module("{name} held", window_days: window_days)
      lead.list_veterans(held, [ann])
      ann.review(held, age)
      ann.review(lead.add_module("{name} other", window_days: window_days), age)
    }

    for tab in [ann.client.open_tab("/me"), lead.client.open_tab("/people/{ann.id}")] {
      expect tab.texts(css(".places .module-name, .places .recent b, .places .standing"))
        == ["brief held", "0", "Idle", "long held", "1", "Idle in 20 days"]
      expect tab.texts(css(".prospects .module-name")) == ["long other"]
    }

    expect ann.client.open_tab("/").texts(css(".reminder")) == [
      "brief held: You've gone idle. Log a recent review to keep your place.",
      "long held: You'll go idle in 20 days, unless you log a review.",
    ]
  })
}
