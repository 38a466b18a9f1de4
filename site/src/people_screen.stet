// The volunteers' list of accounts. A guest's query is refused, and they get the error page.
import icons { Icon }
import extra/data_table { DataTable }
import widgets/menus
import widgets/toasts
import ../../src/account
import ../../src/people { Person }
import ../../src/roles { Role }
import ./layout { Field, Shell }

view PeopleScreen() at "/people" in Shell {
  live everyone = await Server.people.list()
  live is_organizer = await Server.account.is_organizer()
  live columns = [
    data_table.column("name", "Name"),
    data_table.column("email", "Email"),
    data_table.column("role", "Role", filter: true),
    data_table.actions_column("Changes"),
  ]
  live table = data_table.table(@everyone, person => person.id, @columns, default_sort: "name")

  <title>"People"</title>
  <h1>"People"</h1>
  <InviteForm is_organizer={@is_organizer}/>
  <DataTable table={@table} label="Accounts">
    view cell(person, field) {
      match field {
        "name" => <Name person={person}/>
        "actions" => <PersonMenu person={person} is_organizer={@is_organizer}/>
        else => "{@table.cell_text(person, field)}"
      }
    }
  </DataTable>
}

view InviteForm(is_organizer: Bool) {
  <form
    class="card"
    on.submit={
      await Server.people.invite(form)
      form.reset()
      toasts.show("The invitation is on its way. You can give them entries now.", kind: :success)
    }
  >
    <h2>"Invite someone"</h2>
    <div class="inline-fields">
      <Field label="Their name" name="name" required autocomplete="off"/>
      <Field label="Their email" name="email" type="email" required autocomplete="off"/>
      <div>
        <label>
          "Their role"
          <select name="role">
            for role in Role.all.filter(it => is_organizer or it is :guest) key role {
              <option value={role}>{role.name}</option>
            }
          </select>
        </label>
      </div>
      <button class="primary">"Invite"</button>
    </div>
    if is_organizer {
      <small class="muted">"An organizer can demote or disable any other, including you."</small>
    }
  </form>
}

view Name(person: Person) {
  "{person.name} "
  if person.is_invited { <span class="badge">"Invited"</span> }
  if person.is_disabled { <span class="badge danger">"Disabled"</span> }
}

view PersonMenu(person: Person, is_organizer: Bool) {
  if not (person.may_change and (is_organizer or person.is_invited)) { return }
  <menus.Menu class="ghost icon small" aria-label="Change {person.email}">
    view label() { <Icon name={icons.ellipsis}/> }
    for role in Role.all.filter(it => is_organizer and it != person.role) key role {
      <menus.MenuItem on.click={Server.people.set_role(person.id, role)}>
        "Make {role.name}"
      </menus.MenuItem>
    }
    if is_organizer {
      <menus.MenuItem on.click={Server.people.set_disabled(person.id, not person.is_disabled)}>
        if person.is_disabled { "Enable" } else { "Disable" }
      </menus.MenuItem>
    }
    if person.is_invited {
      <menus.MenuItem on.click={Server.people.withdraw(person.id)}>
        "Withdraw invitation"
      </menus.MenuItem>
    }
  </menus.Menu>
}
