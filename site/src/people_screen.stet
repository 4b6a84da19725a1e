// The clerks' list of accounts. For anyone else the query is refused, and they get the error page.
import icons { Icon }
import extra/data_table { FilterOption, column }
import widgets/dialog { AlertDialog }
import widgets/menus { Menu, MenuItem }
import widgets/toasts
import ../../share/roles { Role }
import ../../src/account
import ../../src/people { Person }
import ./layout { Field, Shell }

view PeopleScreen() at "/people" in Shell {
  live everyone = await Server.people.list()
  live me = await Server.account.me()
  live grantable: List<Role> = Role.all.filter(role => @me.role is :head_clerk or role is :skipper)
  live columns = [
    column("name", "Name"),
    column("email", "Email"),
    column("role", "Role", options: Role.all.map(it => FilterOption {
      value: it.name,
      label: it.label,
    })),
    data_table.actions_column("Actions"),
  ]
  live table = data_table.table(@everyone, person => person.id, @columns, default_sort: "name")
  var is_inviting = false

  <title>"People"</title>
  <header>
    <hgroup>
      <h1>"People"</h1>
      <p>
        "A new skipper sees nothing until they're given a boat in "
        <a href="/fleet">"the fleet"</a>"."
      </p>
    </hgroup>
    <button class="primary" on.click={@is_inviting = true}>
      <Icon name={icons.plus}/>"Invite someone"
    </button>
  </header>
  <data_table.DataTable table={@table} label="Accounts">
    view cell(person, field) {
      match field {
        "role" => {
          <span class="row">
            {person.role.label}
            if person.is_invited { <span class="badge">"Invited"</span> }
            if person.is_disabled { <span class="badge danger">"Disabled"</span> }
          </span>
        }
        "actions" => <PersonMenu person={person} grantable={@grantable}/>
        else => "{@table.cell_text(person, field)}"
      }
    }
  </data_table.DataTable>
  if @is_inviting {
    <InvitationDialog grantable={@grantable} on.close={@is_inviting = false}/>
  }
}

view PersonMenu(person: Person, grantable: [Role]) {
  if not person.may_change { return }
  <Menu class="ghost icon" aria-label="Change {person.email}">
    view label() { <Icon name={icons.ellipsis}/> }
    for role in grantable if role != person.role {
      <MenuItem on.click={await Server.people.set_role(person.id, role)}>
        "Make {role.label.lower_ascii()}"
      </MenuItem>
    }
    <MenuItem on.click={await Server.people.set_disabled(person.id, not person.is_disabled)}>
      if person.is_disabled { "Enable" } else { "Disable" }
    </MenuItem>
    if person.is_invited {
      <MenuItem on.click={await Server.people.withdraw(person.id)}>
        "Delete the invitation"
      </MenuItem>
    }
  </Menu>
}

view InvitationDialog(grantable: [Role], on.close) {
  <AlertDialog aria-label="New invitation" on.close={on.close()}>
    <form
      on.submit={
        await Server.people.invite(form)
        toasts.show("The invitation is on its way.", kind: :success)
        on.close()
      }
    >
      <h2>"New invitation"</h2>
      <Field label="Their name" name="name" required autocomplete="off"/>
      <Field label="Their email" name="email" type="email" required autocomplete="off"/>
      <label>
        "Their role"
        <select name="role">
          for role in grantable { <option value={role}>{role.label}</option> }
        </select>
      </label>
      if grantable.has(:head_clerk) {
        <p class="muted">"A head clerk can demote or disable any other, including you."</p>
      }
      <footer>
        <button type="button" on.click={on.close()}>"Cancel"</button>
        <button class="primary">"Invite"</button>
      </footer>
    </form>
  </AlertDialog>
}
