// The leads' list of accounts. For anyone else the query is refused, and they get the error page.
import avatar { Avatar }
import icons { Icon }
import extra/data_table { DataTable, column }
import widgets/dialog
import widgets/menus { Menu, MenuItem }
import widgets/toasts
import ../../src/people { Person }
import ../../src/retirement
import ../../src/roles { Role }
import ./form_parts { Field, FormButtons, FormDialog }
import ./layout { Shell }
import ./person_link { PersonLink }

view AccountsScreen() at "/accounts" in Shell {
  live everyone = await Server.people.list()
  live columns = [
    column("name", "Name"),
    column("email", "Email"),
    column("role", "Role", filter: true),
    data_table.actions_column("Actions"),
  ]
  live table = data_table.table(@everyone, person => person.id, @columns, default_sort: "name")
  var is_inviting = false

  <title>"Accounts · Emeritus"</title>
  <main class="flow">
    <header>
      <hgroup>
        <h1>"Accounts"</h1>
        <p>"You can list someone as a maintainer as soon as you've invited them."</p>
      </hgroup>
      <button class="primary" on.click={@is_inviting = true}>
        <Icon name={icons.mail}/>"Invite someone"
      </button>
    </header>
    <DataTable table={@table} label="Accounts">
      view cell(person, field) { <AccountCell person={person} field={field}/> }
    </DataTable>
  </main>
  if @is_inviting { <InviteDialog on.close={@is_inviting = false}/> }
}

view AccountCell(person: Person, field: Str) {
  match field {
    "name" => <span class="with-avatar">
      <Avatar name={person.name}/>
      <PersonLink id={person.id} name={person.name}/>
      if person.is_invited { <span class="badge">"Invited"</span> }
      if person.is_disabled { <span class="badge danger">"Disabled"</span> }
    </span>
    "email" => "{person.email}"
    "role" => if person.role is :lead { "Lead" } else { "Contributor" }
    else => if person.may_change { <AccountMenu person={person}/> }
  }
}

view AccountMenu(person: Person) {
  live other_role = if person.role is :lead { Role.contributor } else { Role.lead }

  action disable() {
    skip if running

    (title, effect) = ("Disable {person.name}'s account?", "They can't sign in until it's enabled.")
    if await confirm_closing(person, title, effect, "Disable") {
      await Server.people.set_disabled(person.id, true)
    }
  }

  action withdraw() {
    skip if running

    (title, effect) = ("Withdraw {person.name}'s invitation?", "Their link stops working.")
    if await confirm_closing(person, title, effect, "Withdraw") {
      await Server.people.withdraw(person.id)
    }
  }

  <Menu class="ghost icon small" aria-label="Manage {person.email}">
    view label() { <Icon name={icons.ellipsis}/> }
    <MenuItem on.click={await Server.people.set_role(person.id, @other_role)}>
      "Make a {@other_role.name}"
    </MenuItem>
    if person.is_disabled {
      <MenuItem on.click={await Server.people.set_disabled(person.id, false)}>"Enable"</MenuItem>
    } else {
      <MenuItem on.click={disable()}>"Disable"</MenuItem>
    }
    if person.is_invited {
      <MenuItem on.click={withdraw()}>"Withdraw the invitation"</MenuItem>
    }
  </Menu>
}

// A retirement may be saved while the question is open, so this asks again if it left one out.
fn confirm_closing(person: Person, title: Str, effect: Str, accept: Str) -> Bool {
  var modules = await Server.retirement.on_closing(person.id)
  loop {
    var detail: Text = effect
    if not modules.is_empty() {
      detail += " {person.name} becomes emeritus at once in {modules.join(", ")}. A lead can't reverse that."
    }

    if not await dialog.confirm(title, detail: detail, accept: accept, is_destructive: true) {
      return false
    }

    latest = await Server.retirement.on_closing(person.id)
    if latest.all(name => modules.has(name)) { return true }
    modules = latest
  }
}

view InviteDialog(on.close) {
  <FormDialog title="New invitation" on.close={on.close()}>
    <form
      on.submit={
        await Server.people.invite(form)
        toasts.show("The invitation is on its way.", kind: :success)
        on.close()
      }
    >
      <Field label="Their name" name="name" required autocomplete="off" autofocus/>
      <Field label="Their email" name="email" type="email" required autocomplete="off"/>
      <div>
        <label>
          "Their role"
          <select name="role">
            <option value="contributor">"Contributor"</option>
            <option value="lead">"Lead"</option>
          </select>
        </label>
        <small class="hint">"A lead can demote or disable any other lead, including you."</small>
      </div>
      <FormButtons submit="Invite" on.cancel={on.close()}/>
    </form>
  </FormDialog>
}
