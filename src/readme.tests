// Follows the steps under "Trying it" in README.md.
import test_tabs { css, open_tab }
import server/scenarios { becomes_true }
import ./account { join_by_form, sign_in_by_form }
import ./helpers { yes_button }
import ./main { play }

test "the example goes from a first start to a retirement that a successor lets through"
    with scenarios, test_tabs {
  play(() => {
    tab = open_tab("/")
    sign_in_by_form(tab, "lead", "a-password")

    tab.click("Accounts")
    tab.click("Invite someone")
    tab.type("Their name", "Ann")
    tab.type("Their email", "ann@example.com")
    tab.click("Invite")

    tab.click("Modules")
    tab.click("Add a module")
    tab.type("Name", "parser")
    tab.type("Minimum maintainers", "1")
    tab.click("Add module")

    tab.click("Add a maintainer")
    tab.type("Person", "Ann (ann@example.com)")
    tab.type("Maintainer since (optional)", "2020-01-01")
    tab.click("Appoint")
    badges = css(".cover, .maintainers .standing")
    expect tab.texts(badges) == ["At risk", "Idle"]

    tab.click("Retire Ann from parser")
    tab.click(yes_button("Retire"))
    expect tab.texts(badges) == ["1 vacancy", "Waiting to retire"]

    bos = open_tab("/", browser: "private")
    join_by_form(bos, "Bo")
    bos.click("Log a review")
    bos.type("In module", "parser")
    bos.type("What you reviewed", "Tidy up")
    bos.click("Log review")
    expect becomes_true(10s, () => tab.texts(css(".successors :is(.rank, .name)")) == ["1", "Bo"])

    tab.click("Appoint Bo to parser")
    tab.click(yes_button("Appoint"))
    expect tab.texts(badges) == ["Covered", "Active"]
    expect tab.texts(css(".emeriti .name")) == ["Ann"]
  })
}
