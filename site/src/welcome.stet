// What a visitor sees in place of any screen.
import icons { Icon }
import ./sign_in { SignInForm }

pub view Welcome() {
  <main class="welcome">
    <div class="stack">
      <p class="wordmark"><Icon name={icons.award}/>"Emeritus"</p>
      <h1>"Retire with honor, and leave no module short."</h1>
      <ul>
        <li><Icon name={icons.git_pull_request}/>"Log the reviews that you do in each module."</li>
        <li><Icon name={icons.armchair}/>"See who has gone idle, and who is next in line."</li>
        <li><Icon name={icons.undo_2}/>"Been away? One new review earns your place back."</li>
      </ul>
    </div>
    <SignInForm/>
  </main>
}
