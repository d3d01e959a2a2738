// Those who have been retired from a module.
import icons { Icon }
import widgets/toasts
import ../../src/account { Me }
import ../../src/holders { Holder }
import ../../src/returning
import ../../src/roster { Roster }
import ./activity_parts { Service }
import ./person_link { PersonHeading }
import ./standings { StandingBadge }

pub view EmeritusList(module: Roster, me: Me) {
  <section class="emeriti card">
    <h2><Icon name={icons.award}/>"Emeritus"</h2>
    if module.emeriti.is_empty() { <p class="muted">"Nobody holds the title here."</p> }
    <ul class="list">
      for holder in module.emeriti key holder.seat.person_id {
        <li>
          <PersonHeading id={holder.seat.person_id} name={holder.name}>
            <Service holder={holder}/>
          </PersonHeading>
          if holder.seat.person_id == me.id and module.cover is not :archived {
            <ReturnOffer holder={holder} module_name={module.settings.name}/>
          } else if holder.seat.standing is :may_return {
            <StandingBadge holder={holder}/>
          }
        </li>
      }
    </ul>
  </section>
}

// What an emeritus maintainer sees beside their own title.
pub view ReturnOffer(holder: Holder, module_name: Str) {
  if holder.seat.standing is :may_return {
    <button
      class="small"
      aria-label="Return to {module_name}"
      on.click={
        await Server.returning.trade_back(holder.seat.module_id)
        toasts.show("Welcome back. You maintain {module_name} again.", kind: :success)
      }
    >
      <Icon name={icons.undo_2}/>
      "Return"
    </button>
  } else {
    <small class="return-hint muted">
      "Log a new review here, and you can have your place back."
    </small>
  }
}
