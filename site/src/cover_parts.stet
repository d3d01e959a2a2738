// Views that say whether a module has the maintainers that it needs.
import avatar { Avatar }
import icons { Icon }
import locale
import ../../src/holders { Holder, Standing }
import ../../src/roster { Roster }
import ./standings

pub view CoverBadge(module: Roster) {
  match module.cover {
    :vacant => <span class="badge cover danger">
      {module.vacancies.with_noun("vacancy", "vacancies")}
    </span>
    :at_risk => <span class="badge cover warning">"At risk"</span>
    :covered => <span class="badge cover success">"Covered"</span>
    :archived => <span class="badge cover">"Archived"</span>
  }
}

// A circle for each maintainer, and an empty one for each vacancy.
pub view Seats(module: Roster) {
  <div class="seats">
    for holder in module.maintainers key holder.seat.person_id {
      label = "{holder.name}: {standings.describe(holder)}"
      <span
        class="seat seat-{holder.seat.standing.name}"
        class.seat-closed={holder.is_account_closed}
        role="img"
        aria-label={label}
        data-tip={label}
      >
        <Avatar name={holder.name}/>
      </span>
    }
    for _ in 0..module.vacancies {
      <span class="seat seat-vacant" role="img" aria-label="Vacancy" data-tip="Vacancy">
        <Icon name={icons.armchair}/>
      </span>
    }
  </div>
}

// Says why a module has the badge that it does, and which of its emeriti could help.
pub view CoverReason(module: Roster) {
  live waiting = names_of(module.maintainers, :retiring)
  live idle = names_of(module.maintainers, :idle)
  live returners = names_of(module.emeriti, :may_return)
  live missing = module.settings.minimum - module.open_count

  <p class="reason">
    match module.cover {
      :vacant => {
        if @missing > 0 {
          "It's {@missing.with_noun("maintainer", "maintainers")} short of its minimum. "
        }
        if not @waiting.is_empty() { "{locale.list(@waiting)} can't retire without a successor." }
      }
      :at_risk => "With {locale.list(@idle)} idle, too few are active."
      :covered => "It has enough active maintainers."
      :archived => "Its roster stays as it is, unless a lead restores it."
    }
  </p>
  if module.cover is :vacant | :at_risk and not @returners.is_empty() {
    <p class="returners">"{locale.list(@returners)} can return from emeritus."</p>
  }
}

// A closed account has no bearing on a module's cover, so it's left out.
fn names_of(holders: [Holder], standing: Standing) -> List<Text> {
  holders
    .filter(it => it.seat.standing == standing and not it.is_account_closed)
    .map(it => copy it.name)
}

pub view Headcount(module: Roster) {
  <span class="headcount muted">
    "{module.active_count} active · needs {module.settings.minimum}"
  </span>
}
