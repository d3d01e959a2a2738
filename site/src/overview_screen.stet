// The first screen, which shows every module.
import icons { Icon }
import ../../src/account
import ../../src/modules
import ./layout { Shell }
import ./module_forms { NewModuleDialog }

view OverviewScreen() at "/" in Shell {
  live me = await Server.account.me()
  live listed = await Server.modules.list()
  var is_adding = false

  <title>"Modules · Emeritus"</title>
  <main class="flow">
    <header>
      <h1>"Modules"</h1>
      if @me.is_lead {
        <button on.click={@is_adding = true}><Icon name={icons.plus}/>"Add a module"</button>
      }
    </header>
    for module in @listed {
      <article class="card module-card">
        <h3><a href="/modules/{module.id}">{module.settings.name}</a></h3>
      </article>
    }
  </main>
  if @is_adding { <NewModuleDialog on.close={@is_adding = false}/> }
}
