import test_tabs { css }
import server/scenarios
import ./main { play }
import ./sample { sample_project }

with scenarios

test "a contributor sees their standing in each module, and returns to one" with test_tabs {
  play(() => {
    tab = sample_project().tomas.client.open_tab("/")
    tab.click("Your places")
    expect tab.texts(css(".places .module-name, .places .recent b, .places .standing"))
      == ["crypto", "3", "Active", "docs", "1", "Can return", "parser", "0", "Waiting to retire"]
    expect tab.texts(css(".prospects .module-name, .prospects small"))
      == ["net/http", "Ranked 1 of 1"]
    expect tab.texts(css(".latest-reviews small"))[..2]
      == ["docs · Mar 1, 2027", "net/http · Feb 25, 2027"]
    tab.click("Return to docs")
    expect tab.texts(css(".places .standing")) == ["Active", "Active", "Waiting to retire"]
    tab.click("See 14 reviews in the log")
    expect tab.count(css(".subject")) == 14
  })
}

test "a name leads to that person's page, which has no buttons for anyone else" with test_tabs {
  play(() => {
    project = sample_project()
    tab = project.priya.client.open_tab("/modules/{project.parser}")
    expect tab.texts(css(".latest-reviews small"))[..2]
      == ["Priya Raman · Feb 28, 2027", "Mei Lin · Feb 27, 2027"]
    expect tab.is_visible("See 31 reviews in the log")
    tab.click("Kofi Mensah")
    expect tab.texts(css(".prospects .module-name, .prospects small, .prospects b"))
      == ["parser", "Ranked 2 of 3", "3"]
    expect tab.texts(css(".standing")) == ["Idle in 9 days"]
    tab.visit("/people/{project.tomas.id}")
    expect tab.is_visible("Can return") and tab.count(css("main button")) == 0
  })
}
