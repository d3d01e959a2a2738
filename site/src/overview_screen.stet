// The first screen, which puts the modules that need a successor ahead of the rest.
import icons { Icon }
import ../../src/account
import ../../src/modules
import ../../src/roster { Roster }
import ./activity_parts { LastReview }
import ./history_list { HistoryList }
import ./layout { Shell }
import ./lead_buttons { RetireButton }
import ./module_cards { ModuleCards }
import ./module_forms { NewModuleDialog }
import ./person_link { PersonHeading }
import ./reminders { Reminders }
import ./review_form { LogReviewButton }
import ./standings { ClosedMark }

view OverviewScreen() at "/" in Shell {
  live me = await Server.account.me()
  live rosters = await Server.roster.all()
  live needy = @rosters.filter(it => it.cover is not :covered).sorted_by(it => -it.vacancies)
  live covered = @rosters.filter(it => it.cover is :covered)
  var is_adding = false

  <title>"Modules · Emeritus"</title>
  <main class="flow">
    <header>
      <hgroup>
        <h1>"Modules"</h1>
        <p>"Who looks after each part of the library, and who could be next."</p>
      </hgroup>
      if @me.is_lead {
        <button on.click={@is_adding = true}><Icon name={icons.plus}/>"Add a module"</button>
      }
      if not @rosters.is_empty() { <LogReviewButton class="primary"/> }
    </header>
    if @rosters.is_empty() {
      <NoModules is_lead={@me.is_lead}/>
    } else {
      <Reminders rosters={@rosters} user_id={@me.id}/>
      <Totals rosters={@rosters}/>
      <div class="with-aside">
        <div class="stack">
          <ModuleCards title="Need a successor" modules={@needy}/>
          <ModuleCards title="In good hands" modules={@covered}/>
        </div>
        <aside class="stack">
          <IdleList rosters={@rosters}/>
          <HistoryList/>
        </aside>
      </div>
    }
    <ArchivedModules/>
  </main>
  if @is_adding { <NewModuleDialog on.close={@is_adding = false}/> }
}

view ArchivedModules() {
  live listed = Server.modules.list()
  live archived = (@listed else []).filter(it => it.is_archived)

  if @archived.is_empty() { return }
  <p class="archived row">
    <span class="muted">"Archived:"</span>
    for module in @archived {
      <a class="module-name" href="/modules/{module.id}">{module.name}</a>
    }
  </p>
}

view NoModules(is_lead: Bool) {
  <div class="empty">
    <Icon name={icons.boxes}/>
    <h2>"No modules yet"</h2>
    if is_lead {
      <p>
        "Add the library's modules, with the number of maintainers that each needs. Then list who maintains them."
      </p>
    } else {
      <p>"Once a lead has listed the modules, you can log your reviews in them."</p>
    }
  </div>
}

view Totals(rosters: [Roster]) {
  live vacancies = rosters.sum(it => it.vacancies)
  live at_risk = rosters.count(it => it.cover is :at_risk)
  live places = rosters.sum(it => it.maintainers.size)

  <dl class="stats">
    <div><dt>"Vacancies"</dt><dd class.danger={@vacancies > 0}>"{@vacancies}"</dd></div>
    <div><dt>"Modules at risk"</dt><dd class.warning={@at_risk > 0}>"{@at_risk}"</dd></div>
    <div>
      <dt>"Places held actively"</dt><dd>"{rosters.sum(it => it.active_count)} of {@places}"</dd>
    </div>
    <div><dt>"Emeritus titles"</dt><dd>"{rosters.sum(it => it.emeriti.size)}"</dd></div>
  </dl>
}

// Those who are idle, and whose retirement nobody has asked for yet.
view IdleList(rosters: [Roster]) {
  <section class="gone-idle card">
    <h2><Icon name={icons.moon}/>"Gone idle"</h2>
    if not rosters.any(module => module.maintainers.any(it => it.seat.standing is :idle)) {
      <p class="muted">"There's nobody to retire."</p>
    }
    <ul class="list">
      for module in rosters {
        for holder in module.maintainers key holder.seat.person_id {
          if holder.seat.standing is not :idle { continue }
          <li>
            <PersonHeading id={holder.seat.person_id} name={holder.name}>
              <a class="module-name" href="/modules/{module.id}">{module.settings.name}</a>
              <br/>
              <LastReview day={holder.last_review}/>
              if holder.is_account_closed { " · " <ClosedMark/> }
            </PersonHeading>
            if module.may_manage { <RetireButton holder={holder} module={module}/> }
          </li>
        }
      }
    </ul>
  </section>
}
