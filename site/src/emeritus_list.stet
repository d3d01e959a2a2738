// Those who have been retired from a module.
import icons { Icon }
import ../../src/holders { Holder }
import ../../src/roster { Roster }
import ./activity_parts { month_of }
import ./person_link { PersonHeading }

pub view EmeritusList(module: Roster) {
  <section class="emeriti card">
    <h2><Icon name={icons.award}/>"Emeritus"</h2>
    if module.emeriti.is_empty() { <p class="muted">"Nobody holds the title here."</p> }
    <ul class="list">
      for holder in module.emeriti key holder.seat.person_id {
        <li>
          <PersonHeading name={holder.name}><YearsServed holder={holder}/></PersonHeading>
        </li>
      }
    </ul>
  </section>
}

pub view YearsServed(holder: Holder) {
  retired_on = holder.retired_on else return

  "Served {month_of(holder.since)} to {month_of(retired_on)}"
}
