// The officer's list of accounts. For anyone else the query is refused, and they get the error
// page.
import extra/data_table
import widgets/dialog
import ../../src/people { Person }
import ../../src/roles { Role }
import ./layout { Field, Shell }

view PeopleScreen() at "/people" in Shell {
  live everyone = await Server.people.list()
  live columns = [
    data_table.column("name", "Name"),
    data_table.column("email", "Email"),
    data_table.column("role", "Role"),
    data_table.actions_column("Changes", width: 340),
  ]
  live table = data_table.table(@everyone, person => person.id, @columns, is_paged: false)

  <title>"People"</title>
  <hgroup>
    <h1>"People"</h1>
    <p>"Researchers see every trail. Only officers see the cultural notes."</p>
  </hgroup>
  <data_table.Table table={@table} label="People">
    view cell(person, field) {
      match field {
        "role" => <RoleAndBadges person={person}/>
        "actions" => if person.may_change { <PersonButtons person={person}/> }
        else => "{@table.cell_text(person, field)}"
      }
    }
  </data_table.Table>
  <InvitationForm/>
}

view RoleAndBadges(person: Person) {
  <span class="row">
    {person.role.name}
    if person.is_invited { <span class="badge">"Invited"</span> }
    if person.is_disabled { <span class="badge danger">"Disabled"</span> }
  </span>
}

const officer_warning = "An officer reads every cultural note, and can demote or disable any other officer, including you."

view PersonButtons(person: Person) {
  live other_role = if person.role is :officer { Role.researcher } else { Role.officer }
  live verb = if person.is_disabled { "Enable" } else { "Disable" }

  fn give_role(role: Role) {
    if role is :officer {
      question = "Make {person.name} an officer?"
      if not await dialog.confirm(question, detail: officer_warning, accept: "Appoint") { return }
    }

    await Server.people.set_role(person.id, role)
  }

  <span class="row">
    <button
      class="small"
      aria-label="Make {person.email} {@other_role.name}"
      on.click={await give_role(@other_role)}
    >
      "Make {@other_role.name}"
    </button>
    <button
      class="small"
      aria-label="{@verb} {person.email}"
      on.click={await Server.people.set_disabled(person.id, not person.is_disabled)}
    >
      {@verb}
    </button>
    if person.is_invited {
      <button
        class="small"
        aria-label="Delete {person.email}"
        on.click={await Server.people.withdraw(person.id)}
      >
        "Delete"
      </button>
    }
  </span>
}

view InvitationForm() {
  <form
    class="card narrow-card"
    on.submit={
      await Server.people.invite(form)
      form.reset()
    }
  >
    <h2>"Invite someone"</h2>
    <Field label="Their name" name="name" required autocomplete="off"/>
    <Field label="Their email" name="email" type="email" required autocomplete="off"/>
    <label>
      "Their role"
      <select name="role" aria-label="Their role">
        for role in Role.all { <option value={role}>{role.name}</option> }
      </select>
      <small>{officer_warning}</small>
    </label>
    <footer><button class="primary">"Invite"</button></footer>
  </form>
}
