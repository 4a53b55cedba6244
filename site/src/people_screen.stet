// The staff's table of accounts. For anyone else the query is refused, and they get the error page.
import avatar { Avatar }
import fields
import icons { Icon }
import extra/data_table { DataTable }
import widgets/dialog
import widgets/menus
import widgets/toasts
import ../../src/account
import ../../src/people { Person }
import ../../src/roles { Role }
import ./layout { Field, Shell }

view PeopleScreen() at "/people" in Shell {
  live everyone = await Server.people.list()
  live is_admin = await Server.account.is_admin()
  var is_inviting = false

  <title>"People"</title>
  <header>
    <h1>"People"</h1>
    <button class="primary" on.click={@is_inviting = true}>
      <Icon name={icons.plus}/>"Invite someone"
    </button>
  </header>
  <AccountTable everyone={@everyone} is_admin={@is_admin}/>
  if @is_inviting {
    <InviteDialog is_admin={@is_admin} on.close={@is_inviting = false}/>
  }
}

data AccountRow { id: Text, name: Text, email: Text, role: Text, status: Text }

AccountRow is fields.Fields

fn row_for(person: Person) -> AccountRow {
  status = if person.is_disabled {
    "disabled"
  } else if person.is_invited {
    "invited"
  } else {
    "active"
  }

  AccountRow {
    id: person.id,
    name: person.name,
    email: person.email,
    role: person.role.name,
    status,
  }
}

view AccountTable(everyone: List<Person>, is_admin: Bool) {
  live columns = [
    data_table.column("name", "Name"),
    data_table.column("email", "Email"),
    data_table.column("role", "Role", filter: true),
    data_table.column("status", "Status", filter: true),
    data_table.actions_column("Actions"),
  ]
  live table =
    data_table.table(everyone.map(row_for), row => copy row.id, @columns, default_sort: "name")

  <DataTable table={@table} label="People">
    view cell(row, field) {
      match field {
        "name" => <span class="person"><Avatar name={row.name}/>{row.name}</span>
        "actions" => if everyone.first_where(it => it.id == row.id and it.may_change)
            is some(person) {
          <PersonMenu person={person} is_admin={is_admin}/>
        }
        else => "{@table.cell_text(row, field)}"
      }
    }
  </DataTable>
}

view PersonMenu(person: Person, is_admin: Bool) {
  <menus.Menu class="ghost icon small" aria-label="Change {person.email}">
    view label() { <Icon name={icons.ellipsis}/> }
    for role in Role.all.filter(it => is_admin and it != person.role) key role {
      <menus.MenuItem on.click={await Server.people.set_role(person.id, role)}>
        "Make {role.name}"
      </menus.MenuItem>
    }
    <menus.MenuItem on.click={await Server.people.set_disabled(person.id, not person.is_disabled)}>
      if person.is_disabled { "Enable" } else { "Disable" }
    </menus.MenuItem>
    if person.is_invited {
      <menus.MenuItem on.click={await Server.people.withdraw(person.id)}>
        "Withdraw invitation"
      </menus.MenuItem>
    }
  </menus.Menu>
}

view InviteDialog(is_admin: Bool, on.close) {
  <dialog.Dialog aria-label="New invitation" on.close={on.close()}>
    <form
      on.submit={
        await Server.people.invite(form)
        toasts.show("Their invitation is on its way.", kind: :success)
        on.close()
      }
    >
      <h2>"New invitation"</h2>
      <Field label="Their name" name="name" required autocomplete="off"/>
      <Field label="Their email" name="email" type="email" required autocomplete="off"/>
      <label>
        "Their role"
        <select name="role">
          for role in Role.all.filter(it => is_admin or it is :member) key role {
            <option value={role}>{role.name}</option>
          }
        </select>
      </label>
      if is_admin {
        <p class="muted">"An admin can demote or disable any other admin, including you."</p>
      }
      <footer>
        <button type="button" on.click={on.close()}>"Cancel"</button>
        <button class="primary">"Invite"</button>
      </footer>
    </form>
  </dialog.Dialog>
}
