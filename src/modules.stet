// The library's modules, which leads list.
import calls { Edit }
import unicode
import server/backend { Staff, Tx, User }
import ./access
import ./history
import ./settling
import ./spelling
import ./state { Module, Settings, State }

pub data ListedModule { key id: Text, name: Text, is_archived: Bool }

export query list(_user: User, db: State) -> List<ListedModule> {
  by_name = db.modules.all_by(it => it.name).to_list()
  by_name.map(((id, module)) => ListedModule {
    id,
    name: module.settings.name,
    is_archived: module.is_archived,
  })
}

// Returns the new module's id.
export mutation add(_lead: Staff, edit db: State, edit tx: Tx, settings: Settings) -> Text {
  id = tx.new_id()
  db.modules.insert(id, Module { settings: with_free_name(db, id, settings) })
  history.record(edit db, edit tx, id, :added)
  id
}

export mutation update(
  _lead: Staff,
  edit db: State,
  edit tx: Tx,
  id: Text,
  change: Edit<Settings>,
) -> Settings {
  module = access.open_module(db, id)
  settings = with_free_name(db, id, change.over(module.settings))
  db.modules.put(id, Module { settings })
  if settings.minimum != module.settings.minimum {
    history.record(edit db, edit tx, id, :minimum_set(settings.minimum))
  }

  if settings.window_days != module.settings.window_days {
    history.record(edit db, edit tx, id, :window_set(settings.window_days))
  }

  settling.settle(edit db, edit tx, id)
  settings
}

export mutation set_archived(
  _lead: Staff,
  edit db: State,
  edit tx: Tx,
  id: Text,
  is_archived: Bool,
) {
  module = access.module(db, id)
  if module.is_archived == is_archived { return }
  db.modules.put(id, Module { ..module, is_archived })
  history.record(edit db, edit tx, id, if is_archived { :archived } else { :restored })
  if not is_archived { settling.settle(edit db, edit tx, id) }
}

// Trims the name, and refuses it if another module's reads the same. The index of names can't tell,
// since it only ignores case. A saved name may stay, even if it's from before today's rules.
fn with_free_name(db: State, id: Str, settings: Settings) -> Settings {
  if db.modules.get(id)?.settings.name == settings.name { return settings }

  wanted = spelling.key(settings.name)
  if wanted.is_empty() { fail calls.invalid("Enter a name.", field: "name") }

  for row in db.modules.all() {
    if row.key() != id and spelling.key(row.value().settings.name) == wanted {
      fail calls.invalid("There's already a module with that name.", field: "name")
    }
  }

  Settings { ..settings, name: unicode.trim(settings.name) }
}
