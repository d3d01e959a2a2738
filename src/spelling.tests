// Names and subjects are compared as they read on the page.
import calls { Edit }
import unicode
import server/scenarios
import ./account
import ./helpers { contributor, the_lead }
import ./main { play }
import ./people

with scenarios

// The first and the last character of each range that has this Unicode property.
fn samples_of(property: Str) -> List<Char> {
  codes = unicode.property_ranges(property) else panic("that's a property")
  codes.filter_map(code => Char.of(u32(code)))
}

fn invisibles() -> List<Char> {
  samples_of("Default_Ignorable_Code_Point") + ['\u{1}', '\u{7f}']
}

// Other ways to type "Zoë Lee" that the page draws the same, apart from case.
fn disguises() -> List<Text> {
  spaced = samples_of("White_Space").flat_map(c => ["Zoë{c}{c}Lee", "{c}ZOË {c}lee{c}"])
  hidden = invisibles().flat_map(c => ["Zoe{c}\u{308} Lee", "{c} Zoë {c} Lee {c}"])
  spaced + hidden
}

type Entrance = rename | invitation | new_module | module_settings | review

test "text that reads like what's taken is refused, and text that reads differently isn't" {
  entrance = each(Entrance.all)
  play(() => {
    (lead, bo) = (the_lead(), contributor("Bo"))
    lead.client.send(Server.people.invite("Zoë Lee", "zoe@example.com", :contributor))
    (_, parser) = (lead.add_module("Zoë Lee"), lead.add_module("parser"))
    bo.review(parser, 0, subject: "Zoë Lee")

    for text in disguises() {
      expect enter(entrance, text, lead, bo, parser) fails e and e.message.contains("already")
    }

    for text in ["ZoëLee", "Zoe Lee", "Zoë L ee", "Zoë Lee.", "佐伊 李"] {
      enter(entrance, text, lead, bo, parser)
    }
  })
}

test "a name that shows nothing is refused" {
  entrance =
    each(Entrance.rename, Entrance.invitation, Entrance.new_module, Entrance.module_settings)
  play(() => {
    (lead, bo) = (the_lead(), contributor("Bo"))
    parser = lead.add_module("parser")

    // Without the soft hyphen, a few of these would be blank, which a name's type can't hold.
    for c in invisibles() {
      expect enter(entrance, "\u{ad} {c}", lead, bo, parser) fails e
        and e.message == "Enter a name."
    }
  })
}

fn enter(entrance: Entrance, text: Str, lead: helpers.Actor, bo: helpers.Actor, module_id: Str) {
  match entrance {
    :rename => {
      saved = bo.client.send(Server.account.me()).name
      _ = bo.client.send(Server.account.rename(Edit.of(saved, text)))
    }
    :invitation => lead.client.send(Server.people.invite(text, "cy@example.com", :contributor))
    :new_module => _ = lead.add_module(text)
    :module_settings => lead.change_settings(module_id, settings => settings.name = text)
    :review => bo.review(module_id, 0, subject: text)
  }
}
