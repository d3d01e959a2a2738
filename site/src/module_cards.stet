// The overview's card for each module.
import ../../src/roster { Roster }
import ./cover_parts { CoverBadge, CoverReason, Headcount, Seats }
import ./lead_buttons { AppointButton }
import ./person_link { PersonHeading }

pub view ModuleCards(title: Str, modules: [Roster]) {
  if modules.is_empty() { return }
  <section>
    <h2>{title}</h2>
    <div class="module-cards">
      for module in modules { <ModuleCard module={module}/> }
    </div>
  </section>
}

view ModuleCard(module: Roster) {
  <article class="card module-card">
    <div>
      <div class="row">
        <h3><a class="module-name" href="/modules/{module.id}">{module.settings.name}</a></h3>
        <CoverBadge module={module}/>
      </div>
      <small class="muted">{module.settings.summary}</small>
    </div>
    <div class="row"><Seats module={module}/><Headcount module={module}/></div>
    if module.cover is :vacant | :at_risk {
      <CoverReason module={module}/>
      <Suggestion module={module}/>
    }
  </article>
}

view Suggestion(module: Roster) {
  <div class="suggestion">
    if module.successors.first() is some(best) {
      <PersonHeading id={best.person_id} name={best.name}>
        "Next in line · {best.recent_reviews.with_noun("review", "reviews")}"
      </PersonHeading>
      if module.may_manage {
        <AppointButton key={best.person_id} successor={best} module={module}/>
      }
    } else {
      <small class="muted">"No successor is ranked yet."</small>
    }
  </div>
}
