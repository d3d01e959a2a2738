// The library's modules, which leads list.
import calls { Edit }
import unicode
import server/backend { Staff, Tx, User }
import ./access
import ./history
import ./retirement
import ./state { Module, ModuleName, Settings, State }

pub data ListedModule { key id: Text, name: Text, is_archived: Bool }

export query list(_user: User, db: State) -> List<ListedModule> {
  by_name = db.modules.all_by(it => it.name).to_list()
  by_name.map(((id, module)) => ListedModule {
    id,
    name: module.settings.name,
    is_archived: module.is_archived,
  })
}

// Returns the new module's id.
export mutation add(_lead: Staff, edit db: State, edit tx: Tx, settings: Settings) -> Text {
  id = tx.new_id()
  db.modules.insert(id, Module { settings: with_free_name(db, id, settings) })
  history.record(edit db, edit tx, id, :added)
  id
}

export mutation update(
  _lead: Staff,
  edit db: State,
  edit tx: Tx,
  id: Text,
  change: Edit<Settings>,
) -> Settings {
  module = access.open_module(db, id)
  settings = with_free_name(db, id, change.over(module.settings))
  db.modules.put(id, Module { settings })
  if settings.minimum != module.settings.minimum {
    history.record(edit db, edit tx, id, :minimum_set(settings.minimum))
  }

  if settings.window_days != module.settings.window_days {
    history.record(edit db, edit tx, id, :window_set(settings.window_days))
  }

  retirement.settle(edit db, edit tx, id)
  settings
}

export mutation set_archived(
  _lead: Staff,
  edit db: State,
  edit tx: Tx,
  id: Text,
  is_archived: Bool,
) {
  module = access.module(db, id)
  if module.is_archived == is_archived { return }
  db.modules.put(id, Module { ..module, is_archived })
  history.record(edit db, edit tx, id, if is_archived { :archived } else { :restored })
}

// Trims the name, and refuses it if another module has it.
fn with_free_name(db: State, id: Str, settings: Settings) -> Settings {
  name = ModuleName.of(unicode.trim(settings.name))
    else fail calls.invalid("Enter a name.", field: "name")

  if db.modules.find(it => it.name, unicode.name_key(name)) is some((other_id, _))
      and other_id != id {
    fail calls.invalid("There's already a module with that name.", field: "name")
  }

  Settings { ..settings, name }
}
