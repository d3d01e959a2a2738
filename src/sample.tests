// A lifelike project, for the scenes that read whole screens, and for taking screenshots:
//     stet eval src/main.stet 'sample_project().lead.client.open_tab("/").screenshot("overview")'
import ./helpers { Actor, contributor, the_lead }
import ./modules
import ./state { Settings }

pub data Sample { lead: Actor, tomas: Actor, priya: Actor, parser: Text }

pub fn sample_project() -> Sample {
  lead = the_lead()
  (tomas, priya, mei) =
    (contributor("Tomas Berg"), contributor("Priya Raman"), contributor("Mei Lin"))
  (kofi, sara, ivan) =
    (contributor("Kofi Mensah"), contributor("Sara Haddad"), contributor("Ivan Petrov"))

  parser = add(lead, "parser", "Turns source text into a syntax tree", 2, [tomas, mei, ivan])
  log(mei, parser, [2, 5, 6, 17, 30, 44, 45, 71, 100, 128, 150])
  log(tomas, parser, [121, 135, 137, 150, 164, 165, 166, 178])
  log(priya, parser, [1, 3, 4, 9, 12, 22, 38])
  log(kofi, parser, [8, 33, 61, 110])
  log(sara, parser, [52])
  for idler in [ivan, tomas] { _ = lead.retire(parser, idler) }

  http = add(lead, "net/http", "The HTTP client and server", 2, [kofi, sara])
  log(kofi, http, [81, 95, 120])
  log(sara, http, [140, 160])
  log(tomas, http, [4, 19])

  crypto = add(lead, "crypto", "Hashes, signatures and key exchange", 2, [priya, tomas, mei])
  log(priya, crypto, [6, 27])
  log(tomas, crypto, [11, 40, 47])

  docs = add(lead, "docs", "The guides and the reference", 1, [sara, tomas])
  log(sara, docs, [0, 14])
  _ = lead.retire(docs, tomas)
  log(tomas, docs, [0])

  _ = add(lead, "wasm", "The WebAssembly target", 2, [])
  Sample { lead, tomas, priya, parser }
}

fn add(lead: Actor, name: Str, summary: Str, minimum: Int, maintainers: [Actor]) -> Text {
  id = lead.client.send(Server.modules.add(Settings { name, summary, minimum }))
  lead.list_veterans(id, maintainers)
  id
}

const subjects: [Str] = [
  "Fix an off-by-one error at the end of input",
  "Give clearer error messages",
  "Avoid a copy on the hot path",
  "Test empty and oversized input",
  "Drop the deprecated options",
]

fn log(reviewer: Actor, module_id: Str, ages: [Int]) {
  for age in ages {
    reviewer.review(module_id, age, subject: "#{900 - age} {subjects[age % subjects.size]}")
  }
}
