// The coordinators' list of accounts.
import icons { Icon }
import messages { translate }
import extra/data_table
import widgets/dialog
import widgets/menus
import widgets/toasts
import ../../src/people { Colleague }
import ../../src/roles { Role }
import ./layout { Field, Shell }
import ./words

table Say                   | text: Literal? {
  manage(name: Text)        | `Manage {name}`
  give_role(role: Text)     | `Change role to {role}`
  stop_advising(name: Text) | `Stop {name} from advising?`
}

Say is translated

view PeopleScreen() at "/people" in Shell {
  live everyone = await Server.people.list()
  live columns = [
    data_table.column("name", translate("Name")),
    data_table.column("email", translate("Email")),
    data_table.column("role", translate("Role")),
    data_table.actions_column(translate("Actions")),
  ]
  live team = data_table.table(
    @everyone,
    person => person.id,
    @columns,
    default_sort: "role",
    is_paged: false,
  )
  var is_inviting = false

  <title>{translate("Team")}</title>
  <header>
    <h1>{translate("Team")}</h1>
    <button class="primary" on.click={@is_inviting = true}>{translate("Invite someone")}</button>
  </header>
  <data_table.Table table={@team} label={translate("Team")}>
    view cell(person, field) {
      match field {
        "name" => <NameCell person={person}/>
        "email" => "{person.email}"
        "role" => "{words.role_name(person.role)}"
        else => if person.may_change { <PersonMenu person={person}/> }
      }
    }
  </data_table.Table>
  if @is_inviting { <InviteDialog on.close={@is_inviting = false}/> }
}

view NameCell(person: Colleague) {
  <span class="row">
    {person.name}
    if person.is_invited { <span class="badge">{translate("Invited")}</span> }
    if person.is_disabled { <span class="badge danger">{translate("Disabled")}</span> }
  </span>
}

view PersonMenu(person: Colleague) {
  <menus.Menu class="ghost icon" aria-label={say(:manage(person.name))}>
    view label() { <Icon name={icons.ellipsis}/> }
    for role in Role.all if role != person.role {
      <menus.MenuItem on.click={give_role(person, role)}>
        {say(:give_role(words.role_name(role)))}
      </menus.MenuItem>
    }
    <menus.MenuItem on.click={set_disabled(person, not person.is_disabled)}>
      {if person.is_disabled { translate("Enable account") } else { translate("Disable account") }}
    </menus.MenuItem>
    if person.is_invited {
      <menus.MenuItem on.click={Server.people.withdraw(person.id)}>
        {translate("Withdraw invitation")}
      </menus.MenuItem>
    }
  </menus.Menu>
}

action give_role(person: Colleague, role: Role) {
  queue if running

  if await confirm_if_adviser(person) { await Server.people.set_role(person.id, role) }
}

action set_disabled(person: Colleague, is_disabled: Bool) {
  queue if running

  if is_disabled and not await confirm_if_adviser(person) { return }
  await Server.people.set_disabled(person.id, is_disabled)
}

fn confirm_if_adviser(person: Colleague) -> Bool {
  if person.role is not :adviser { return true }
  await dialog.confirm(
    say(:stop_advising(person.name)),
    detail: translate("Their open cases will go back to the queue, without their notes."),
    accept: translate("Go ahead"),
    is_destructive: true,
  )
}

view InviteDialog(on.close) {
  <dialog.Dialog aria-label={translate("Invite someone")} on.close={on.close()}>
    <form
      on.submit={
        await Server.people.invite(form)
        toasts.show(translate("The invitation is on its way."), kind: :success)
        on.close()
      }
    >
      <h2>{translate("Invite someone")}</h2>
      <Field label={translate("Their name")} name="name" required autocomplete="off"/>
      <Field
        label={translate("Their email")}
        name="email"
        type="email"
        required
        autocomplete="off"
      />
      <label>
        {translate("Their role")}
        <select name="role">
          for role in Role.all { <option value={role}>{words.role_name(role)}</option> }
        </select>
      </label>
      <p class="muted">
        {translate("A coordinator can demote or disable any other, including you.")}
      </p>
      <p class="alert warning">
        {translate(
          "Don't invite anyone who has had an account. A second account carries no conflicts over, so they could hear both sides. They can change their address on their account screen."
        )}
      </p>
      <footer>
        <button type="button" on.click={on.close()}>{translate("Cancel")}</button>
        <button class="primary">{translate("Invite")}</button>
      </footer>
    </form>
  </dialog.Dialog>
}
