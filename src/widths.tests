// The page fits its window from 360 pixels up, however long the names in it are.
import calls { Edit }
import test_tabs { BrowserTab, css }
import server/scenarios
import ./account
import ./helpers { Actor, the_lead }
import ./main { play }
import ./modules
import ./state { Settings }

with scenarios, test_tabs

const widths = [360, 390, 768, 820, 1024, 1280]

// The lead maintains this module and has a review there. Every text is as long as it can be.
fn longest_module(lead: Actor) -> Text {
  _ = lead.client.send(Server.account.rename(Edit.of("Project lead", "W".repeat(100))))
  summary: Text = "https://example.com/{"w".repeat(180)}"
  id = lead.client.send(Server.modules.add(Settings { name: "M".repeat(60), summary, minimum: 1 }))
  lead.list_veterans(id, [lead])
  lead.review(id, 0, subject: "S".repeat(200))
  id
}

// Says what's wrong at each width.
fn misfits(tab: BrowserTab) -> List<Text> {
  var found = List<Text>()
  for width in widths {
    tab.resize(width, 800)
    sign_out = tab.bounding_box("Sign out")
    if sign_out.x < 0.0 or sign_out.x + sign_out.width > F64(width) {
      found.push("{tab.address()} hides Sign out at {width}")
    }

    if tab.overflows_horizontally(css("html")) { found.push("{tab.address()} scrolls at {width}") }
  }

  found
}

test "the longest name and description leave Sign out in view, and no screen scrolls sideways" {
  set_time_limit(3m)
  play(() => {
    lead = the_lead()
    (id, tab) = (longest_module(lead), lead.client.open_tab("/"))
    screens: [Text] = ["/", "/modules/{id}", "/maintainers", "/reviews", "/me", "/accounts"]
    found = screens.flat_map(address => {
      tab.visit(address)
      misfits(tab)
    })

    expect found == []
  })
}
