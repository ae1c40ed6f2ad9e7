// The staff's list of accounts. For anyone else the query is refused, and they get the error page.
import extra/data_table
import ../../src/account
import ../../src/people { Person }
import ../../src/roles { Role }
import ./layout { Field, Shell }

view PeopleScreen() at "/people" in Shell {
  live everyone = await Server.people.list()
  live me = await Server.account.me()

  <title>"People"</title>
  <h1>"People"</h1>
  <PeopleTable everyone={@everyone} is_admin={@me.is_admin}/>
  <h2>"Invite someone"</h2>
  <form
    class="card narrow-form"
    on.submit={
      await Server.people.invite(form)
      form.reset()
    }
  >
    <Field label="Their name" name="name" required autocomplete="off"/>
    <Field label="Their email" name="email" type="email" required autocomplete="off"/>
    <label>
      "Their role"
      <select name="role">
        for role in Role.all.filter(it => @me.is_admin or it is :customer) key role {
          <option value={role}>{role.name}</option>
        }
      </select>
    </label>
    if @me.is_admin {
      <p class="muted">"An admin can demote or disable any other admin, including you."</p>
    }
    <button class="primary">"Invite"</button>
  </form>
}

view PeopleTable(everyone: List<Person>, is_admin: Bool) {
  live columns = [
    data_table.column("name", "Name", cell_class: "wrap", also_shows: ["email"]),
    data_table.column("role", "Role"),
    data_table.column("requests", "Requests", searchable: false),
    data_table.actions_column("Actions", width: if is_admin { 440 } else { 190 }),
  ]
  live table = data_table.table(everyone, person => person.id, @columns)

  <data_table.DataTable table={@table} label="People" class="people">
    view cell(person, field) {
      match field {
        "name" => <div class="person">
          {person.name}
          <small class="muted">{person.email}</small>
        </div>
        "role" => {
          {person.role.name}
          if person.is_invited { ", invited" }
        }
        "requests" => <span class="number">"{person.requests}"</span>
        else => if person.may_change { <PersonButtons person={person} is_admin={is_admin}/> }
      }
    }
  </data_table.DataTable>
}

view PersonButtons(person: Person, is_admin: Bool) {
  <div class="row person-buttons">
    for role in Role.all.filter(it => is_admin and it != person.role) key role {
      <button
        class="small"
        aria-label="Make {person.email} {role.name}"
        on.click={await Server.people.set_role(person.id, role)}
      >
        "Make {role.name}"
      </button>
    }

    verb = if person.is_disabled { "Enable" } else { "Disable" }

    <button
      class="small"
      aria-label="{verb} {person.email}"
      on.click={await Server.people.set_disabled(person.id, not person.is_disabled)}
    >
      {verb}
    </button>
    if person.is_invited {
      <button
        class="small"
        aria-label="Delete {person.email}"
        on.click={await Server.people.withdraw(person.id)}
      >
        "Delete"
      </button>
    }
  </div>
}
