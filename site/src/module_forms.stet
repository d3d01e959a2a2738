// The dialogs in which a lead adds a module and changes its settings.
import editing { Draft }
import router
import ../../src/modules
import ../../src/roster { Roster }
import ../../src/state { Settings }
import ./form_parts { Field, FormButtons, FormDialog }

pub view NewModuleDialog(on.close) {
  var draft = Draft<Settings>.blank()

  <FormDialog title="New module" on.close={on.close()}>
    <form
      edits={edit @draft}
      key={1}
      on.submit={
        id = await Server.modules.add(form)
        router.push("/modules/{id}")
      }
    >
      <SettingsFields settings={edit @draft}/>
      <FormButtons submit="Add module" on.cancel={on.close()}/>
    </form>
  </FormDialog>
}

pub view SettingsDialog(module: Roster, on.close) {
  var draft = Draft.of(module.settings)

  <FormDialog title="Module settings" on.close={on.close()}>
    <form
      edits={edit @draft}
      key={module.id}
      on.submit={
        await Server.modules.update(module.id, form)
        on.close()
      }
    >
      <SettingsFields settings={edit @draft}/>
      <FormButtons submit="Save" on.cancel={on.close()}/>
    </form>
  </FormDialog>
}

view SettingsFields(edit settings: Draft<Settings>) {
  <Field label="Name" value={edit @settings.name} placeholder="net/http" required autofocus/>
  <Field label="What it does (optional)" value={edit @settings.summary}/>
  <Field
    label="Minimum maintainers"
    hint="No retirement takes the module below this. Lowering it can let a waiting one through."
    inputmode="numeric"
    value={edit @settings.minimum}
    required
  />
  <Field
    label="Review window, in days"
    hint="A maintainer with no review here for this long is idle. Successors are ranked over the same days."
    inputmode="numeric"
    value={edit @settings.window_days}
    required
  />
}
