// The instructor's list of accounts.
import icons { Icon }
import extra/data_table { DataTable }
import widgets/dialog
import widgets/menus
import widgets/toasts
import ../../src/people { Person }
import ../../src/roles { Role }
import ./layout { Shell }
import ./parts { Field, Heading, NameWithEmail }

view PeopleScreen() at "/people" in Shell {
  live everyone = await Server.people.list()
  live columns = [
    data_table.column("name", "Name", cell_class: "wrap", also_shows: ["email"]),
    data_table.column("role", "Role", filter: true, cell_class: "card-top"),
    data_table.actions_column("Actions"),
  ]
  live table = data_table.table(@everyone, it => it.id, @columns, default_sort: "name")
  var is_inviting = false

  <Heading
    title="People"
    lead="Anyone who joins by themselves is a learner, until you give them another role."
  >
    <button class="primary" on.click={@is_inviting = true}>
      <Icon name={icons.user_plus}/>"Invite someone"
    </button>
  </Heading>
  <DataTable table={@table} label="Accounts">
    view cell(person, field) {
      match field {
        "name" => <NameWithEmail name={person.name} email={person.email}/>
        "role" => <RoleBadges person={person}/>
        "actions" => if person.may_change { <PersonMenu person={person}/> }
        else => "{@table.cell_text(person, field)}"
      }
    }
  </DataTable>
  if @is_inviting { <InviteDialog on.close={@is_inviting = false}/> }
}

view RoleBadges(person: Person) {
  <div class="row">
    <span class="badge" class.primary={person.role != :learner}>{person.role.name}</span>
    if person.is_invited { <span class="badge warning">"invited"</span> }
    if person.is_disabled { <span class="badge danger">"disabled"</span> }
  </div>
}

view PersonMenu(person: Person) {
  <menus.Menu aria-label="Change {person.email}" class="ghost icon small">
    view label() { <Icon name={icons.ellipsis}/> }
    for role in Role.all.filter(it => it != person.role) key role {
      <menus.MenuItem on.click={Server.people.set_role(person.id, role)}>
        "Make {role.name}"
      </menus.MenuItem>
    }
    <menus.MenuItem on.click={Server.people.set_disabled(person.id, not person.is_disabled)}>
      if person.is_disabled { "Enable" } else { "Disable" }
    </menus.MenuItem>
    if person.is_invited {
      <menus.MenuItem on.click={Server.people.withdraw(person.id)}>
        "Cancel the invitation"
      </menus.MenuItem>
    }
  </menus.Menu>
}

view InviteDialog(on.close) {
  <dialog.AlertDialog aria-label="Invitation" on.close={on.close()}>
    <form
      on.submit={
        await Server.people.invite(form)
        toasts.show("Their invitation is on its way.", kind: :success)
        on.close()
      }
    >
      <h2>"Invite someone"</h2>
      <Field label="Their name" name="name" required autocomplete="off"/>
      <Field label="Their email" name="email" type="email" required autocomplete="off"/>
      <label>
        "Their role"
        <select name="role">
          for role in Role.all key role { <option value={role}>{role.name}</option> }
        </select>
      </label>
      <p class="muted">
        "An assistant observes. An instructor also sees every note, and can demote or disable anyone, including you."
      </p>
      <footer>
        <button type="button" on.click={on.close()}>"Cancel"</button>
        <button class="primary">"Invite"</button>
      </footer>
    </form>
  </dialog.AlertDialog>
}
