// Names and subjects are compared as they read on the page.
import calls { Edit }
import unicode
import server/scenarios
import ./account
import ./helpers { contributor, csv_file, the_lead }
import ./main { play }

with scenarios

// The first and the last character of each range that has this Unicode property.
fn samples_of(property: Str) -> List<Char> {
  codes = unicode.property_ranges(property) else panic("that's a property")
  codes.filter_map(code => Char.of(u32(code)))
}

fn invisibles() -> List<Char> {
  samples_of("Default_Ignorable_Code_Point") + ['\u{1}', '\u{7f}']
}

// Unicode calls the last two symbols, but each is drawn as a gap.
fn spaces() -> List<Char> { samples_of("White_Space") + ['\u{2800}', '\u{1d159}'] }

// Other ways to type "Zoë Lee" that the page draws the same, apart from case.
fn disguises() -> List<Text> {
  spaced = spaces().flat_map(c => ["Zoë{c}{c}Lee", "{c}ZOË {c}lee{c}"])
  hidden = invisibles().flat_map(c => ["Zoe{c}\u{308} Lee", "{c} Zoë {c} Lee {c}"])
  spaced + hidden
}

type Entrance = rename | invitation | new_module | module_settings | review

test "text that reads like what's taken is refused, and text that reads differently isn't" {
  entrance = each(Entrance.all)
  play(() => {
    (lead, bo) = (the_lead(), contributor("Bo"))
    _ = lead.invite("Zoë Lee", email: "zoe@example.com")
    (_, parser) = (lead.add_module("Zoë Lee"), lead.add_module("parser"))
    bo.review(parser, 0, subject: "Zoë Lee")

    for text in disguises() {
      expect enter(entrance, text, lead, bo, parser) fails e and e.message.contains("already")
    }

    for text in ["ZoëLee", "Zoe Lee", "Zoë L ee", "Zoë Lee.", "佐伊 李"] {
      enter(entrance, text, lead, bo, parser)
    }
  })
}

test "a name or a subject that shows nothing is refused" {
  entrance = each(Entrance.all)
  refusal = if entrance is :review { "Say what you reviewed." } else { "Enter a name." }
  play(() => {
    (lead, bo) = (the_lead(), contributor("Bo"))
    parser = lead.add_module("parser")

    // Without the soft hyphen, a few of these would be blank, which their types can't hold.
    for c in invisibles() + spaces() {
      expect enter(entrance, "\u{ad} {c}", lead, bo, parser) fails e and e.message == refusal
    }
  })
}

fn enter(entrance: Entrance, text: Str, lead: helpers.Actor, bo: helpers.Actor, module_id: Str) {
  match entrance {
    :rename => {
      saved = bo.client.send(Server.account.me()).name
      _ = bo.client.send(Server.account.rename(Edit.of(saved, text)))
    }
    :invitation => _ = lead.invite(text, email: "cy@example.com")
    :new_module => _ = lead.add_module(text)
    :module_settings => lead.change_settings(module_id, settings => settings.name = text)
    :review => bo.review(module_id, 0, subject: text)
  }
}

test "a blank Braille pattern or notehead doesn't make a name or a subject different" {
  play(() => {
    (lead, ann, _) = (the_lead(), contributor("Ann"), contributor("Bo"))
    _ = lead.invite("Bo Li", email: "li@example.com")
    parser = lead.add_module("parser")
    for name in ["Bo\u{2800}", "Bo\u{1d159}", "Bo\u{2800}Li", "\u{2800}"] {
      expect enter(:rename, name, lead, ann, parser) fails e and e.kind is :invalid
    }

    enter(:rename, "⠃⠕", lead, ann, parser)
    for name in ["\u{2800}", "parser\u{2800}"] {
      expect lead.add_module(name) fails e and e.field == "name"
    }

    ann.review(parser, 0, subject: "Tidy")
    for subject in ["Tidy\u{2800}", "\u{2800}"] {
      expect ann.review(parser, 0, subject: subject) fails e and e.field == "subject"
    }
  })
}

test "an imported subject that shows nothing is no subject" {
  play(() => {
    lead = the_lead()
    _ = lead.add_module("parser")
    file = csv_file(["\u{200b}", "\u{2800}"].map(it => "lead@example.com,parser,2027-03-01,{it},"))
    expect lead.preview(file).first_bad.map(it => "{it.line}: {it.reason}")
      == ["2: It has no subject.", "3: It has no subject."]

    for c in invisibles() + spaces() {
      subjects: [Text] = ["{c}", "{c}".repeat(201), "{c}x"]
      preview =
        lead.preview(csv_file(subjects.map(it => "lead@example.com,parser,2027-03-01,\"{it}\",")))
      expect preview.counts.new == 1
      expect preview.first_bad.map(it => copy it.reason)
        == ["It has no subject.", "It has no subject."]
    }
  })
}
