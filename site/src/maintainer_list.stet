// A module's maintainers, and the form that adds one.
import icons { Icon }
import text_search
import widgets/combobox { Option }
import ../../src/holders { Holder }
import ../../src/people
import ../../src/places
import ../../src/roster { Roster }
import ./activity_parts { ActivityColumns, Service }
import ./form_parts { Field, FormButtons, FormDialog }
import ./lead_buttons { CallOffButton, RemoveButton, RetireButton }
import ./person_link { PersonHeading }
import ./step_down_button { StepDownButton }

pub view MaintainerList(module: Roster, user_id: Str) {
  var is_adding = false

  <section class="maintainers">
    <header>
      <h2>"Maintainers"</h2>
      if module.may_manage {
        <button class="ghost small" on.click={@is_adding = true}>
          <Icon name={icons.user_plus}/>
          "Add a maintainer"
        </button>
      }
    </header>
    if module.maintainers.is_empty() { <p class="empty">"Nobody maintains this module yet."</p> }
    <ul class="list">
      for holder in module.maintainers key holder.seat.person_id {
        <MaintainerRow holder={holder} module={module} is_own={holder.seat.person_id == user_id}/>
      }
    </ul>
  </section>
  if @is_adding {
    <AppointDialog module={module} on.close={@is_adding = false}/>
  }
}

view MaintainerRow(holder: Holder, module: Roster, is_own: Bool) {
  <li tabindex="-1">
    <PersonHeading id={holder.seat.person_id} name={holder.name}>
      <Service holder={holder}/>
    </PersonHeading>
    if is_own and holder.may_step_down and module.cover is not :archived {
      <StepDownButton module_id={module.id} module_name={module.settings.name}/>
    }
    <ActivityColumns holder={holder}/>
    if module.may_manage {
      <div class="buttons">
        if holder.seat.standing is :idle { <RetireButton holder={holder} module={module}/> }
        if holder.seat.standing is :retiring and not holder.has_stepped_down {
          <CallOffButton holder={holder}/>
        }
        <RemoveButton holder={holder} module={module}/>
      </div>
    }
  </li>
}

view AppointDialog(module: Roster, on.close) {
  var typed = ""
  live accounts = Server.people.list()
  live options = @accounts.map(everyone => choices(everyone, module, @typed))

  <FormDialog title="New maintainer for {module.settings.name}" on.close={on.close()}>
    // allow(unchecked-edit): This only adds a maintainer, and shows nothing that it replaces.
    <form
      on.submit={
        await Server.places.appoint(module.id, form)
        on.close()
      }
    >
      <div>
        <label>
          "Person"
          <combobox.SearchableSelect
            name="person_id"
            options={@options}
            on.search={@typed = value}
            required
            autofocus
          />
        </label>
        <small class="hint">
          "If they have no account, " <a href="/accounts">"invite them"</a> " first."
        </small>
      </div>
      <Field
        label="Maintainer since (optional)"
        hint="Give a date if they already had the job. Their review window runs from then."
        name="since"
        type="date"
      />
      <FormButtons submit="Appoint" on.cancel={on.close()}/>
    </form>
  </FormDialog>
}

fn choices(everyone: [people.Person], module: Roster, typed: Str) -> List<Option> {
  placed = (module.maintainers + module.emeriti).map(it => copy it.seat.person_id)
  everyone
    .filter(person => not person.is_disabled and not placed.has(person.id))
    .map(person => Option { value: person.id, label: "{person.name} ({person.email})" })
    .filter(option => text_search.contains(option.label, typed))
    .sorted_by(option => text_search.fold(option.label))
}
