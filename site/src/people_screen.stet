// The postmaster's list of accounts. Anyone else is refused, and gets the error page.
import icons { Icon }
import extra/data_table
import widgets/menus { Menu, MenuItem }
import widgets/toasts
import ../../src/people { Person }
import ../../src/roles { Role }
import ./layout { Field, Shell }

view PeopleScreen() at "/people" in Shell {
  live everyone = await Server.people.list()

  <title>"People"</title>
  <main class="flow">
    <hgroup>
      <h1>"People"</h1>
      <p>
        "A new member has nothing to bid with until you "
        <a href="/credits">"grant them credits"</a> "."
      </p>
    </hgroup>
    <div class="columns">
      <div class="wide"><PeopleTable everyone={@everyone}/></div>
      <InviteForm/>
    </div>
  </main>
}

view PeopleTable(everyone: List<Person>) {
  live columns = [
    data_table.column("name", "Name", cell_class: "wrap"),
    data_table.column("email", "Email"),
    data_table.column("role", "Role"),
    data_table.column("invited_by", "Invited by", cell_class: "wrap"),
    data_table.actions_column("Changes"),
  ]
  live table = data_table.table(everyone, person => person.id, @columns, is_paged: false)

  <data_table.Table table={@table} label="Accounts">
    view cell(person, field) {
      match field {
        "role" => <RoleBadges person={person}/>
        "actions" => if person.may_change { <PersonMenu person={person}/> }
        else => "{@table.cell_text(person, field)}"
      }
    }
  </data_table.Table>
}

view RoleBadges(person: Person) {
  <span>
    <span class="badge" class.primary={person.role is :postmaster}>{person.role.name}</span>
    if person.is_invited { " " <span class="badge warning">"invited"</span> }
    if person.is_disabled { " " <span class="badge danger">"disabled"</span> }
  </span>
}

view PersonMenu(person: Person) {
  <Menu class="ghost icon" aria-label="Change {person.email}">
    view label() { <Icon name={icons.ellipsis}/> }
    for role in Role.all.filter(it => it != person.role) key role {
      <MenuItem on.click={Server.people.set_role(person.id, role)}>"Make {role.name}"</MenuItem>
    }
    <MenuItem on.click={Server.people.set_disabled(person.id, not person.is_disabled)}>
      if person.is_disabled { "Enable" } else { "Disable" }
    </MenuItem>
    if person.is_invited {
      <MenuItem on.click={Server.people.withdraw(person.id)}>"Withdraw the invitation"</MenuItem>
    }
  </Menu>
}

view InviteForm() {
  <form
    class="card"
    on.submit={
      await Server.people.invite(form)
      form.reset()
      toasts.show("The invitation is on its way.", kind: :success)
    }
  >
    <h2>"Invite someone"</h2>
    <Field label="Their name" name="name" required autocomplete="off"/>
    <Field label="Their email" name="email" type="email" required autocomplete="off"/>
    <label>
      "Their role"
      <select name="role">
        for role in Role.all key role { <option value={role}>{role.name}</option> }
      </select>
    </label>
    <p class="muted">
      "A postmaster can demote or disable any other, including you. That withdraws their open invitations."
    </p>
    <button class="primary">"Invite"</button>
  </form>
}
