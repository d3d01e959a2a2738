// Starting on rows that an earlier release saved, and that today's rules would refuse.
import server/rules
import server/saved_state
import server/scenarios { start }
import server/store
import ./helpers { days_ago, the_lead }
import ./main
import ./state { Closure, Module, Place, PlaceKey, Settings, UserName }

// The saved tables that these tests fill, with no rules.
type EarlierState {
  names: store.Table<Text, UserName> = store.Table(),
  closed_accounts: store.Table<Text, Closure> = store.Table(),
  modules: store.Table<Text, Module> = store.Table(),
  places: store.Table<PlaceKey, Place> = store.Table(),
}

EarlierState is store.Tables

EarlierState is saved_state.Stored {
  fn rules(_before: EarlierState, _after: EarlierState, edit _tx: saved_state.Tx) {}
}

// Ann's account is closed, and she waits to retire from two modules, one of which is archived.
fn save_earlier_rows() {
  database = saved_state.Database<EarlierState>.new()
  waiting = Place { since: days_ago(400), seated_on: days_ago(400), status: :retiring(Clock.now()) }
  with saved_state.Store = database.open() {
    database.change(rules.no_caller(), (db, _) => {
      db.names.put("ann", "Ann")
      db.closed_accounts.put("ann", :disabled)
      for name in ["parser", "lexer"] {
        db.modules.put(name, Module { settings: Settings { name }, is_archived: name == "lexer" })
        db.places.put((name, "ann"), waiting)
      }
    })

    database.close()
  }
}

fn earlier_then_current() -> u8 {
  save_earlier_rows() catch e { panic("{e}") }
  main.main()
}

test "a start lets through a closed account's waiting retirement, outside the archive"
    with scenarios {
  settings: [Str] = ["ADMIN_EMAIL=lead@example.com", "ADMIN_PASSWORD=a-password"]
  scenarios.run(earlier_then_current, settings: settings, () => {
    lead = the_lead()
    expect lead.seat_of("ann", "parser").value.standing is :emeritus
    expect lead.vacancies_in("parser") == 2
    expect lead.seat_of("ann", "lexer").value.standing is :retiring
  })
}
