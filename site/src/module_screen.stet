// One module, with its maintainers and those who could succeed them.
import icons { Icon }
import widgets/dialog
import ../../src/account { Me }
import ../../src/modules
import ../../src/roster { Roster }
import ./cover_parts { CoverBadge, CoverReason, Headcount, Seats }
import ./emeritus_list { EmeritusList }
import ./history_list { HistoryList }
import ./latest_reviews { LatestReviews }
import ./layout { Shell }
import ./maintainer_list { MaintainerList }
import ./module_forms { SettingsDialog }
import ./review_form { LogReviewButton }
import ./successor_list { SuccessorList }

view ModuleScreen(id: Text) at "/modules/{id}" in Shell {
  live me = await Server.account.me()
  live module = await Server.roster.one(id)

  <title>"{@module.settings.name} · Emeritus"</title>
  <main class="flow">
    <ModuleHeader module={@module} me={@me}/>
    <div class="cover-banner">
      <Seats module={@module}/>
      <div>
        <p class="row"><CoverBadge module={@module}/><Headcount module={@module}/></p>
        <CoverReason module={@module}/>
      </div>
    </div>
    <div class="with-aside">
      <div class="stack">
        <MaintainerList module={@module} user_id={@me.id}/>
        if @module.cover is not :archived { <SuccessorList module={@module}/> }
        <LatestReviews scope={:module} id={id}/>
      </div>
      <aside class="stack">
        <EmeritusList module={@module} me={@me}/>
        <HistoryList module_id={id}/>
      </aside>
    </div>
  </main>
}

view ModuleHeader(module: Roster, me: Me) {
  var is_editing = false

  <header>
    <hgroup>
      <h1 class="module-name">{module.settings.name}</h1>
      <p>{module.settings.summary}</p>
    </hgroup>
    if me.is_lead { <ArchiveButton module={module}/> }
    if module.may_manage {
      <button class="ghost" on.click={@is_editing = true}>
        <Icon name={icons.settings}/>"Settings"
      </button>
    }
    if module.cover is not :archived { <LogReviewButton module_id={module.id} class="primary"/> }
  </header>
  if @is_editing {
    <SettingsDialog module={module} on.close={@is_editing = false}/>
  }
}

view ArchiveButton(module: Roster) {
  action archive() {
    skip if running

    detail = "It leaves the overview and takes no more reviews. You can restore it later."
    if await dialog.confirm(
      "Archive {module.settings.name}?",
      detail: detail,
      accept: "Archive it",
    ) {
      await Server.modules.set_archived(module.id, true)
    }
  }

  if module.cover is :archived {
    <button on.click={await Server.modules.set_archived(module.id, false)}>"Restore"</button>
  } else {
    <button class="ghost" on.click={archive()}><Icon name={icons.archive}/>"Archive"</button>
  }
}
