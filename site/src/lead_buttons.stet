// The buttons with which a lead changes who maintains a module.
import calls
import icons { Icon }
import widgets/dialog
import ../../src/holders { Holder }
import ../../src/places
import ../../src/roster { Roster, Successor }

pub view AppointButton(successor: Successor, module: Roster) {
  live label = "Appoint {successor.name} to {module.settings.name}"

  action appoint() {
    skip if running

    if await dialog.confirm("{@label}?", accept: "Appoint") {
      await Server.places.appoint(module.id, successor.person_id, none)
    }
  }

  <button class="small" aria-label={@label} on.click={appoint()}>"Appoint"</button>
}

pub view PlaceButtons(holder: Holder, module: Roster) {
  live decision = calls.deciding_on(holder.seat)
  live whom = "{holder.name} from {module.settings.name}"

  action remove() {
    skip if running

    detail = "This is for an appointment that was a mistake. It gives them no emeritus title."
    if await dialog.confirm(
      "Remove {@whom}?",
      detail: detail,
      accept: "Remove",
      is_destructive: true,
    ) {
      await Server.places.remove(@decision.seen)
    }
  }

  <button
    class="ghost icon small"
    aria-label="Remove {@whom}"
    data-tip="Remove, if listed by mistake"
    on.click={remove()}
  >
    <Icon name={icons.user_minus}/>
  </button>
}
