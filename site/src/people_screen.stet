// The manager's list of accounts.
import icons { Icon }
import extra/data_table { DataTable, column }
import widgets/combobox { Option }
import widgets/menus
import widgets/toasts
import ../../src/people { Person }
import ../../src/roles { Role }
import ./layout { Field, FormButtons, FormDialog }
import ./shell { Shell }
import ./tenancy_dialogs { MoveIn }

view PeopleScreen() at "/people" in Shell {
  live everyone = await Server.people.list()
  live roles = Role.all.map(role => data_table.FilterOption { value: role.name, label: role.title })
  live columns = [
    column("name", "Name"),
    column("email", "Email"),
    column("role", "Role", options: @roles),
    column("home", "Home", has_data: false),
    data_table.actions_column("Change"),
  ]
  live table = data_table.table(@everyone, person => person.id, @columns, default_sort: "name")
  var is_inviting = false
  var moving_in: Option? = none

  <title>"People"</title>
  <header>
    <h1>"People"</h1>
    <button class="primary" on.click={@is_inviting = true}>
      <Icon name={icons.user_plus}/>
      "Invite someone"
    </button>
  </header>
  <DataTable table={@table} label="People">
    view cell(person, field) {
      match field {
        "name" => <Name person={person}/>
        "home" => <Homes person={person} on.move_in={@moving_in = value}/>
        "actions" => if person.may_change { <PersonMenu person={person}/> }
        else => "{@table.cell_text(person, field)}"
      }
    }
  </DataTable>
  if @is_inviting { <Invite on.close={@is_inviting = false}/> }
  if @moving_in is some(person) { <MoveIn person={person} on.close={@moving_in = none}/> }
}

view Homes(person: Person, on.move_in: Option) {
  <span class="row">
    for i, home in person.homes key i { <a href="/apartments/{home.apartment_id}">{home.label}</a> }
    if person.homes.is_empty() {
      <button
        class="small"
        class.ghost={person.role != :tenant}
        aria-label="Move in {person.email}"
        on.click={on.move_in(Option { value: person.id, label: "{person.name} ({person.email})" })}
      >
        "Move in"
      </button>
    }
  </span>
}

view Name(person: Person) {
  <span class="row">
    {person.name}
    if person.is_invited { <span class="badge">"Invited"</span> }
    if person.is_disabled { <span class="badge danger">"Disabled"</span> }
  </span>
}

view PersonMenu(person: Person) {
  <menus.Menu aria-label="Change {person.email}" class="ghost icon small">
    view label() { <Icon name={icons.ellipsis}/> }
    for role in Role.all if role != person.role key role {
      <menus.MenuItem on.click={await Server.people.set_role(person.id, role)}>
        "Make a {role.name}"
      </menus.MenuItem>
    }
    <menus.MenuItem on.click={await Server.people.set_disabled(person.id, not person.is_disabled)}>
      if person.is_disabled { "Enable account" } else { "Disable account" }
    </menus.MenuItem>
    if person.is_invited {
      <menus.MenuItem on.click={await Server.people.withdraw(person.id)}>
        "Withdraw invitation"
      </menus.MenuItem>
    }
  </menus.Menu>
}

view Invite(on.close) {
  <FormDialog title="Invite someone" on.close={on.close()}>
    <form
      on.submit={
        await Server.people.invite(form)
        toasts.show("They'll get a link by email.", kind: :success)
        on.close()
      }
    >
      <Field label="Their name" name="name" required autocomplete="off"/>
      <Field label="Their email" name="email" type="email" required autocomplete="off"/>
      <label>
        "Their role"
        <select name="role">
          for role in Role.all { <option value={role}>{role.title}</option> }
        </select>
      </label>
      <p class="muted">"A manager can demote or disable any other manager, including you."</p>
      <FormButtons label="Invite" on.cancel={on.close()}/>
    </form>
  </FormDialog>
}
