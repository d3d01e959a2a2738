// What goes around the screens.
import avatar { Avatar }
import icons { Icon }
import router
import widgets/dialog
import widgets/toasts
import widgets/tooltips
import ../../src/account
import ./sign_in { SignInAgain }

// Goes around every screen, including those for visitors.
pub view Layout(children: view()) {
  <title>"Emeritus"</title>
  if Server.session_ended { <SignInAgain/> }

  // An invisible screen keeps its typing and its scroll position.
  <div class.signed-out={Server.session_ended}>children()</div>

  // The last title wins, and the screen's may be private.
  if Server.session_ended { <title>"Sign in again"</title> }
}

// Goes around a form that visitors can open.
pub view Lobby(children: view()) in Layout {
  <main class="flow narrow">children()</main>
}

// Goes around the screens that need an account.
pub view Shell(children: view()) in Layout {
  live me = await Server.account.me()

  task live { await Server.follow_changes() }

  <div class="shell">
    <header>
      <a class="brand" href="/"><Icon name={icons.award}/>"Emeritus"</a>
      <nav aria-label="Main">
        <NavLink href="/" section="modules"><Icon name={icons.boxes}/>"Modules"</NavLink>
        <NavLink href="/maintainers" section="maintainers">
          <Icon name={icons.users}/>"Maintainers"
        </NavLink>
        <NavLink href="/reviews" section="reviews">
          <Icon name={icons.git_pull_request}/>"Reviews"
        </NavLink>
        <NavLink href="/me" section="me"><Icon name={icons.armchair}/>"Your places"</NavLink>
        if @me.is_lead {
          <NavLink href="/accounts" section="accounts">
            <Icon name={icons.key_round}/>"Accounts"
          </NavLink>
        }
      </nav>
      <div class="row">
        <a class="button ghost" href="/account" aria-label="Your account">
          <Avatar name={@me.name}/>
          <span class="own-name">{@me.name}</span>
        </a>
        <button
          class="ghost icon"
          aria-label="Sign out"
          data-tip="Sign out"
          on.click={Server.sign_out("/")}
        >
          <Icon name={icons.log_out}/>
        </button>
      </div>
    </header>
    children()
  </div>
  <dialog.ConfirmDialog/>
  <toasts.ToastList/>
  <tooltips.Tooltips/>
}

// `section` is the first segment of the addresses that this link stands for.
view NavLink(section: Str, children: view(), ...a) {
  live is_current = (router.segments().first() else "modules") == section

  <a aria-current={if @is_current { "page" }} ...>
    children()
  </a>
}
