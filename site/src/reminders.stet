// What the overview tells the user about their own places.
import ../../src/holders { Holder }
import ../../src/roster { Roster }

pub view Reminders(rosters: [Roster], user_id: Str) {
  for module in rosters {
    own = (module.maintainers + module.emeriti).first_where(it => it.seat.person_id == user_id)
      else continue
    advice = advice_for(own) else continue
    <p
      class="alert reminder"
      class.warning={own.retired_on is none}
      class.primary={own.retired_on is not none}
    >
      <span>
        <a class="module-name" href="/modules/{module.id}">{module.settings.name}</a>": {advice}"
      </span>
    </p>
  }
}

fn advice_for(own: Holder) -> Text? {
  match own.seat.standing {
    :retiring if own.has_stepped_down => "You'll become emeritus once there's a successor."
    :retiring => "You'll be retired once there's a successor. Log a recent review to stay on."
    :idle => "You've gone idle. Log a recent review to keep your place."
    :fading =>
      "You'll go idle in {own.days_left.with_noun("day", "days")}, unless you log a review."
    :may_return => "Your new review has earned your place back, whenever you want it."
    :active | :emeritus => none
  }
}
