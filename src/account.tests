// Joining, signing in and changing a name. Scenes get their people from helpers.tests.
import test_tabs { BrowserTab, css, open_tab }
import server/scenarios { anonymous, checkpoint }
import ./helpers { contributor, email_of, mailed_code, post_join, the_lead }
import ./main { play }

pub fn join_by_form(tab: BrowserTab, name: Str) {
  if not anyone_may_join {
    _ = contributor(name)
    return sign_in_by_form(tab, name, "a-password")
  }

  tab.click("Create an account")
  tab.type("Email", email_of(name))
  tab.type("Name", name)
  tab.type("Password", "a-password")
  since = checkpoint()
  tab.click("Join")
  tab.type("Code", mailed_code(name, since))
  tab.click("Join")
}

pub fn sign_in_by_form(tab: BrowserTab, name: Str, password: Str) {
  tab.type("Email", email_of(name))
  tab.type("Password", password)
  tab.click("Sign in")
}

test "signing in takes the right password, which its owner can change" with scenarios, test_tabs {
  play(() => {
    (_, tab) = (contributor("ann"), open_tab("/"))
    sign_in_by_form(tab, "ann", "a-wrong-one")
    expect tab.is_visible("Those details don't match an account.")
    sign_in_by_form(tab, "ann", "a-password")
    tab.visit("/account")
    tab.type("Current password", "a-password")
    tab.type("New password", "another-password")
    tab.click("Change password")
    expect tab.is_visible("Your password has been changed.")
  })
}

test "nobody joins without the code that was mailed to their address" with scenarios {
  play(() => {
    since = checkpoint()
    _ = post_join("ann", none)
    code = if anyone_may_join { mailed_code("ann", since) } else { "" }
    refusal = if anyone_may_join { "That code is wrong" } else { "You need an invitation" }
    expect post_join("bo", code).contains(refusal)
    expect anonymous().send(Server.account.sign_in("bo@example.com", "a-password")) fails _
  })
}

test "a person changes their name, but nobody takes another's" with scenarios, test_tabs {
  play(() => {
    refusal = "Someone here already goes by that name. Add an initial or a handle."
    (_, tab) = (contributor("Ann"), the_lead().client.open_tab("/account"))
    tab.type("Name", "ann ")
    tab.click("Save name")
    expect tab.is_visible(refusal)
    tab.type("Name", "Bo")
    tab.click("Save name")
    expect tab.has_text(css("a[href='/account']"), "Bo")

    newcomer = open_tab("/", browser: "phone")
    join_by_form(newcomer, "Bo")
    expect newcomer.is_visible(refusal)
    newcomer.type("Name", "Bo K")
    newcomer.click("Join")
    expect newcomer.is_visible("Sign out")
  })
}

test "a second space doesn't make someone else's name free" with scenarios {
  play(() => {
    (_, bo) = (contributor("Ann Lee"), contributor("Bo"))
    expect bo.client.send(Server.account.rename(Edit.of("Bo", "Ann  Lee"))) fails e
      and e.message.starts_with("Someone here already goes by that name.")
  })
}
