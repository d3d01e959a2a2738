// Starting on rows that an earlier release saved, and that today's rules would refuse.
import calls { Edit }
import server/members
import server/password_reset
import server/rules
import server/saved_state
import server/scenarios
import server/store
import ./account
import ./helpers { csv_file, days_ago, signed_in, the_lead }
import ./imports { Counts }
import ./main { scene_settings }
import ./roles { Role }
import ./state { Closure, Module, Place, PlaceKey, Review, Settings, UserName }

with scenarios

// The saved tables that these tests fill, with no rules.
type EarlierState {
  names: store.Table<Text, UserName> = store.Table(),
  closed_accounts: store.Table<Text, Closure> = store.Table(),
  modules: store.Table<Text, Module> = store.Table(),
  places: store.Table<PlaceKey, Place> = store.Table(),
  reviews: store.Table<Text, Review> = store.Table(),
}

EarlierState is store.Tables

EarlierState is saved_state.Stored {
  keeps_members = true
  keeps_jobs = true

  fn rules(_before: EarlierState, _after: EarlierState, edit _tx: saved_state.Tx) {}
}

const database = saved_state.Database<EarlierState>.new()

type EarlierRows = waiting_retirements | accounts_and_twins

// Saves these rows as an earlier release would have, and then runs a scene on today's server.
fn play_on(rows: EarlierRows, settings: [Text], scene: fn()) {
  scenarios.run(
    () => {
      save_earlier(rows) catch e { panic("{e}") }
      main.main()
    },
    settings: settings.map(it => it[..]),
    scene,
  )
}

fn save_earlier(rows: EarlierRows) {
  with saved_state.Store = database.open(state.store_options) {
    match rows {
      :waiting_retirements => save_waiting_retirements()
      :accounts_and_twins => save_accounts_and_twins()
    }

    database.close()
  }
}

// Ann's account is closed, and she waits to retire from two modules, one of which is archived.
fn save_waiting_retirements() {
  waiting = Place { since: days_ago(400), seated_on: days_ago(400), status: :retiring(Clock.now()) }
  database.change(rules.no_caller(), (db, _) => {
    db.names.put("ann", "Ann")
    db.closed_accounts.put("ann", :disabled)
    for name in ["parser", "lexer"] {
      db.modules.put(name, Module { settings: Settings { name }, is_archived: name == "lexer" })
      db.places.put((name, "ann"), waiting)
    }
  })
}

test "a start lets through a closed account's waiting retirement, outside the archive" {
  without_mail: List<Text> = ["ADMIN_EMAIL=lead@example.com", "ADMIN_PASSWORD=a-password"]
  play_on(:waiting_retirements, without_mail, () => {
    lead = the_lead()
    expect lead.seat_of("ann", "parser").value.standing is :emeritus
    expect lead.vacancies_in("parser") == 2
    expect lead.history_of("parser") == ["Ann became emeritus, since their account is closed."]
    expect lead.seat_of("ann", "lexer").value.standing is :retiring
  })
}

// Max is a lead, and Hal is invited as one, though nothing says by whom. Bo has a review in parser
// whose link ends in a space. Blank characters give Bo and parser a twin each, and a third module a
// name that shows nothing.
fn save_accounts_and_twins() {
  (password, anyone) = (members.hash_password("a-password", database), members.allowed_by_app())
  database.change(rules.no_caller(), (db, tx) => {
    for (mailbox, name) in [("max", "Max"), ("bo", "Bo"), ("twin", "Bo\u{2800}")] {
      email: Text = "{mailbox}@example.com"
      id = members.add_account(edit tx, email, password, database).id
      members.confirm_address(edit tx, id, email, anyone, database)
      if name == "Max" {
        members.set_role(edit tx, id, Role.lead.rank(), anyone, database)
      }

      db.names.put(id, name)
    }

    hal_id = password_reset.invite(edit tx, "hal@example.com", anyone, database).id
    members.set_role(edit tx, hal_id, Role.lead.rank(), anyone, database)
    db.names.put(hal_id, "Hal")

    for (id, name) in [("parser", "parser"), ("twin", "parser\u{2800}"), ("blank", "\u{2800}")] {
      db.modules.put(id, Module { settings: Settings { name } })
    }

    db.reviews.put(tx.new_id(), Review {
      module_id: "parser",
      reviewer_id: tx.members.by_name("bo@example.com")?.id else panic("he was just added"),
      subject: "Tidy up",
      link: "https://example.com/1 ",
      done_on: days_ago(0),
      logged_at: tx.now,
    })
  })
}

test "an earlier release's invitation loses its role when any lead is next put out" {
  (is_demoted, is_given_again) = (each(false, true), each(false, true))
  play_on(:accounts_and_twins, scene_settings(), () => {
    (lead, max, bo) = (the_lead(), signed_in("Max"), signed_in("Bo"))
    lead.set_role(bo, :contributor)
    lead.disable(bo)
    lead.enable(max)
    _ = lead.invite("Di")
    expect lead.accounts().has("Hal: invited lead")

    if is_given_again { _ = lead.invite("Hal", role: :lead) }
    if is_demoted { lead.set_role(max, :contributor) } else { lead.disable(max) }
    expect lead.accounts()
      .has(if is_given_again { "Hal: invited lead" } else { "Hal: invited contributor" })
  })
}

test "a saved link that ends in a space stays as it is, and isn't added again" {
  play_on(:accounts_and_twins, scene_settings(), () => {
    (lead, bo) = (the_lead(), signed_in("Bo"))
    file = csv_file(["bo@example.com,parser,2027-03-01,PR 1,https://example.com/1"])
    expect lead.import_file(file) == Counts { new: 0, repeats: 1, skipped: 0, bad: 0 }
    expect bo.review("parser", 0, link: "https://example.com/1") fails e and e.field == "link"
    expect lead.logged().map(it => it.link else "") == ["https://example.com/1 "]
  })
}

test "saved names that now read the same stay, and their people and modules carry on" {
  play_on(:accounts_and_twins, scene_settings(), () => {
    lead = the_lead()
    expect lead.accounts() == [
      "Bo: contributor",
      "Bo\u{2800}: contributor",
      "Hal: invited lead",
      "Max: lead",
      "Project lead: lead",
    ]
    for (mailbox, name) in [("bo", "Bo"), ("twin", "Bo\u{2800}")] {
      person = signed_in(mailbox)
      person.review("parser", 0)
      _ = person.client.send(Server.account.rename(Edit.of(name, name)))
      expect person.client.send(Server.account.rename(Edit.of(name, "BO"))) fails e
        and e.kind is :invalid
    }

    for id in ["parser", "twin", "blank"] {
      lead.change_settings(id, settings => settings.minimum = 5)
      expect lead.vacancies_in(id) == 5
      expect lead.change_settings(id, settings => settings.name = "PARSER") fails e
        and e.field == "name"
    }
  })
}

test "an import tells apart saved modules whose names now read the same" {
  play_on(:accounts_and_twins, scene_settings(), () => {
    names: [Str] = ["parser", "PARSER", "par\u{200b}ser", "parser\u{2800}", ""]
    rows = List.filled_by(names.size, i => "max@example.com,{names[i]},2027-03-01,Change {i},")
    preview = the_lead().preview(csv_file(rows))
    expect preview.new_by_module.map(it => "{it.module} {it.rows}")
      == ["parser 3", "parser\u{2800} 1"]
    expect preview.counts.skipped == 1
  })
}
