// The estimators' list of accounts. For anyone else the query is refused, and they get the error
// page.
import fields
import icons { Icon }
import extra/data_table { DataTable, column }
import widgets/menus { Menu, MenuItem }
import ../../src/account
import ../../src/people { Person }
import ../../src/roles { Role }
import ./layout { Field, Shell }

view PeopleScreen() at "/people" in Shell {
  live everyone = await Server.people.list()
  live is_admin = await Server.account.is_admin()

  <title>"People"</title>
  <h1>"People"</h1>
  <div class="with-aside">
    <div><PeopleTable everyone={@everyone} is_admin={@is_admin}/></div>
    <aside class="card"><InviteForm is_admin={@is_admin}/></aside>
  </div>
}

view InviteForm(is_admin: Bool) {
  <form
    on.submit={
      await Server.people.invite(form)
      form.reset()
    }
  >
    <h2>"Invite someone"</h2>
    <Field label="Their name" name="name" required autocomplete="off"/>
    <Field label="Their email" name="email" type="email" required autocomplete="off"/>
    <label>
      "Their role"
      <select name="role">
        for role in Role.all.filter(it => is_admin or it is :customer) key role {
          <option value={role}>{role.name}</option>
        }
      </select>
    </label>
    if is_admin {
      <p class="muted">"An admin can demote or disable any other admin, including you."</p>
    }
    <button class="primary">"Invite"</button>
  </form>
}

// The search reads a row's fields, so the state of the account is one of them.
data PersonRow { person: Person, account: Text }
PersonRow is fields.Fields

fn PersonRow.new(person: Person) -> PersonRow {
  if person.is_disabled { return PersonRow { person, account: "Disabled" } }
  PersonRow { person, account: if person.is_invited { "Invited" } else { "Active" } }
}

view PeopleTable(everyone: List<Person>, is_admin: Bool) {
  live columns = [
    column("person.name", "Name", cell_class: "wrap"),
    column("person.email", "Email"),
    column("person.role", "Role", filter: true),
    column("account", "Account"),
    data_table.actions_column("Actions"),
  ]
  live rows = everyone.map(person => PersonRow(person))
  live table = data_table.table(@rows, row => row.person.id, @columns, default_sort: "person.name")

  <DataTable table={@table} label="Accounts">
    view cell(row, field) {
      person = row.person

      match field {
        "account" if person.is_disabled => <span class="badge danger">{row.account}</span>
        "account" if person.is_invited => <span class="badge warning">{row.account}</span>
        "actions" => if person.may_change { <PersonMenu person={person} is_admin={is_admin}/> }
        else => "{@table.cell_text(row, field)}"
      }
    }
  </DataTable>
}

view PersonMenu(person: Person, is_admin: Bool) {
  <Menu class="ghost icon" aria-label="Change {person.email}">
    view label() { <Icon name={icons.ellipsis}/> }
    for role in Role.all.filter(it => is_admin and it != person.role) key role {
      <MenuItem on.click={await Server.people.set_role(person.id, role)}>
        "Make {role.name}"
      </MenuItem>
    }
    <MenuItem on.click={await Server.people.set_disabled(person.id, not person.is_disabled)}>
      if person.is_disabled { "Enable" } else { "Disable" }
    </MenuItem>
    if person.is_invited {
      <MenuItem on.click={await Server.people.withdraw(person.id)}>"Withdraw invitation"</MenuItem>
    }
  </Menu>
}
