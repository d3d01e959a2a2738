// The page fits its window from 360 pixels up, however long the names in it are.
import calls { Edit }
import test_tabs { BrowserTab, css }
import server/scenarios
import ./account
import ./helpers { Actor, contributor, csv_file, the_lead, yes_button }
import ./main { play }
import ./modules
import ./state { Settings }

with scenarios, test_tabs

const widths = [360, 390, 768, 769, 820, 929, 1024, 1089, 1280]

// The page, and the parts of it that could scroll by themselves or hide what sticks out.
const boxes: [Str] = ["html", "nav", ".card", "dialog[open]", ":popover-open", "textarea"]

// The lead maintains this module and has a review there. Every text is as long as it can be.
fn longest_module(lead: Actor) -> Text {
  _ = lead.client.send(Server.account.rename(Edit.of("Project lead", "W".repeat(100))))
  summary: Text = "https://example.com/{"w".repeat(180)}"
  id = lead.client.send(Server.modules.add(Settings { name: "M".repeat(60), summary, minimum: 1 }))
  lead.list_veterans(id, [lead])
  lead.review(id, 0, subject: "S".repeat(200))
  id
}

fn expect_to_fit(tab: BrowserTab) {
  var found = List<Text>()
  for width in widths {
    tab.resize(width, 800)
    sign_out = tab.bounding_box("Sign out")
    if sign_out.x < 0.0 or sign_out.x + sign_out.width > F64(width) {
      found.push("{tab.address()} hides Sign out at {width}")
    }

    for box in boxes {
      if tab.count(css(box)) > 0 and tab.overflows_horizontally(css(box)) {
        found.push("{tab.address()} overflows {box} at {width}")
      }
    }
  }

  expect found == []
}

test "the longest name and description leave Sign out in view, and no screen scrolls sideways" {
  set_time_limit(3m)
  play(() => {
    lead = the_lead()
    (id, tab) = (longest_module(lead), lead.client.open_tab("/"))
    screens: [Text] = ["/", "/modules/{id}", "/maintainers", "/reviews", "/me", "/accounts"]
    for address in screens {
      tab.visit(address)
      expect_to_fit(tab)
    }
  })
}

// Puts long texts everywhere that one can be shown. The lead waits to retire from the module that
// this returns, where Ann is emeritus and may return, Bo is idle, and Cy is next in line.
fn crowded_project(lead: Actor) -> Text {
  id = longest_module(lead)
  [ann, bo, cy] = ["a", "b", "c"].map(letter => contributor(letter.repeat(60))) else panic("three")
  lead.list_veterans(id, [ann, bo])
  expect lead.retire(id, ann) is :retired
  for person in [ann, cy] { person.review(id, 0) }
  lead.change_settings(id, settings => settings.minimum = 20)
  expect lead.step_down(id) is :blocked
  _ = lead.import_file(csv_file(["lead@example.com,{"M".repeat(60)},2027-03-01,Imported,"]))
  lead.archive(lead.add_module("A".repeat(60)))
  id
}

test "only a table or the example file scrolls sideways, on any screen or in any dialog" {
  set_time_limit(5m)
  play(() => {
    lead = the_lead()
    (id, tab) = (crowded_project(lead), lead.client.open_tab("/"))
    (module, bo) = (Text("/modules/{id}"), "b".repeat(60))
    scenes: List<(Text, List<Text>)> = [
      ("/", []),
      ("/", ["Add a module"]),
      (module, []),
      (module, ["Settings"]),
      (module, ["Archive"]),
      (module, ["Log a review"]),
      (module, ["Add a maintainer", "Person"]),
      (module, ["Retire {bo} from {"M".repeat(60)}"]),
      (module, ["Retire {bo} from {"M".repeat(60)}", yes_button("Retire")]),
      ("/maintainers", ["Filter by Module"]),
      ("/reviews?filter=module:{id},reviewer:{lead.id}", []),
      ("/reviews", ["Filter by Reviewer"]),
      ("/reviews", ["Delete {"S".repeat(200)}"]),
      ("/reviews/import", []),
      ("/me", []),
      ("/account", []),
      ("/accounts", ["Invite someone"]),
      ("/accounts", ["Manage {bo}@example.com", "Disable"]),
    ]
    for (address, presses) in scenes {
      tab.visit(address)
      for target in presses { tab.click(target) }
      expect_to_fit(tab)
    }

    tab.visit("/reviews/import")
    rows: [Text] = ["lead@example.com,{"M".repeat(60)},2027-03-01,New,", "{"x".repeat(300)},,,,"]
    tab.paste("Or paste it", csv_file(rows))
    tab.click("Preview")
    expect tab.is_visible("Save the import")
    expect_to_fit(tab)
  })
}
