// The first screen, which has a card for each module.
import test_tabs { css }
import server/scenarios
import ./helpers { contributor, signed_in, yes_button }
import ./main { play }
import ./sample { sample_project }

with scenarios, test_tabs

test "the overview adds up the project, and puts the neediest module first" {
  play(() => {
    tab = sample_project().lead.client.open_tab("/")
    expect tab.texts(css(".stats dd")) == ["3", "1", "5 of 8", "2"]
    expect tab.texts(css(".module-card h3")) == ["wasm", "parser", "net/http", "crypto", "docs"]
    expect tab.texts(css(".cover")) == ["2 vacancies", "1 vacancy", "At risk", "Covered", "Covered"]
    expect tab.texts(css(".suggestion .name, .suggestion .person small"))
      == ["Priya Raman", "Next in line · 7 reviews", "Tomas Berg", "Next in line · 2 reviews"]
    expect tab.texts(css(".gone-idle .name, .gone-idle .module-name"))
      == ["Mei Lin", "crypto", "Sara Haddad", "net/http"]
    expect tab.texts(css(".history .module-name"))[..2] == ["wasm", "docs"]

    tab.click("Appoint Tomas Berg to net/http")
    tab.click(yes_button("Appoint"))
    tab.click("Retire Sara Haddad from net/http")
    tab.click(yes_button("Retire"))
    expect tab.texts(css(".stats dd")) == ["3", "0", "6 of 8", "3"]
  })
}

test "the overview offers a contributor none of a lead's buttons" {
  play(() => {
    expect contributor("ann").client.open_tab("/").is_visible("No modules yet")
    tab = sample_project().priya.client.open_tab("/")
    expect tab.texts(css("main button")) == ["Log a review", "Older"]
  })
}

test "the overview reminds a person of their own places, and nobody else's" {
  play(() => {
    project = sample_project()
    expect project.priya.client.open_tab("/").count(css(".reminder")) == 0
    expect project.tomas.client.open_tab("/").texts(css(".reminder")) == [
      "docs: Your new review has earned your place back, whenever you want it.",
      "parser: You'll be retired once there's a successor. Log a recent review to stay on.",
    ]
    expect signed_in("kofi").client.open_tab("/").texts(css(".reminder"))
      == ["net/http: You'll go idle in 9 days, unless you log a review."]
  })
}
