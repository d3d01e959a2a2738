// The buttons with which a lead changes who maintains a module.
import calls
import icons { Icon }
import widgets/dialog
import widgets/toasts
import ../../src/holders { Holder }
import ../../src/places
import ../../src/retirement
import ../../src/roster { Roster, Successor }

pub view AppointButton(successor: Successor, module: Roster) {
  live label = "Appoint {successor.name} to {module.settings.name}"

  action appoint() {
    skip if running

    detail = if module.maintainers.any(it => it.seat.standing is :retiring) {
      "A waiting retirement goes through as soon as the module can spare someone."
    } else {
      "They become a maintainer from today."
    }

    if await dialog.confirm("{@label}?", detail: detail, accept: "Appoint") {
      await Server.places.appoint(module.id, successor.person_id, none)
    }
  }

  <button class="small" aria-label={@label} on.click={appoint()}>"Appoint"</button>
}

pub view RetireButton(holder: Holder, module: Roster) {
  live decision = calls.deciding_on(holder.seat)
  live label = "Retire {holder.name} from {module.settings.name}"
  live detail = if holder.is_account_closed or module.open_count > module.settings.minimum {
    "They become emeritus here, and can return after logging a new review."
  } else {
    "The module can't spare them yet. This opens a vacancy, and they retire once it's filled."
  }

  <button
    class="small"
    aria-label={@label}
    on.click={
      if await dialog.confirm("{@label}?", detail: @detail, accept: "Retire") {
        announce(await Server.retirement.retire(@decision.seen), holder.name, module.settings.name)
      }
    }
  >
    "Retire"
  </button>
}

// Another lead may have got there first, so the outcome can differ from what the question said.
fn announce(outcome: retirement.Outcome, name: Str, module_name: Str) {
  match outcome {
    :retired => toasts.show("{name} is now emeritus in {module_name}.", kind: :success)
    :blocked =>
      toasts.show("{module_name} can't spare {name} yet, so it has a vacancy.", kind: :warning)
  }
}

pub view CallOffButton(holder: Holder) {
  live decision = calls.deciding_on(holder.seat)

  <button
    class="small"
    aria-label="Call off {holder.name}'s retirement"
    on.click={await Server.retirement.call_off(@decision.seen)}
  >
    "Call off"
  </button>
}

pub view RemoveButton(holder: Holder, module: Roster) {
  live decision = calls.deciding_on(holder.seat)
  live whom = "{holder.name} from {module.settings.name}"

  action remove() {
    skip if running

    detail = "This is for an appointment that was a mistake. It gives them no emeritus title."
    if await dialog.confirm(
      "Remove {@whom}?",
      detail: detail,
      accept: "Remove",
      is_destructive: true,
    ) {
      await Server.places.remove(@decision.seen)
    }
  }

  <button
    class="ghost icon small"
    aria-label="Remove {@whom}"
    data-tip="Remove, if listed by mistake"
    on.click={remove()}
  >
    <Icon name={icons.user_minus}/>
  </button>
}
