// The admins' list of accounts. For anyone else the query is refused, and they get the error page.
import icons { Icon }
import widgets/menus
import ../../src/people { Person }
import ../../src/roles { Role }
import ./layout { Field, Office }

view PeopleScreen() at "/people" in Office {
  live everyone = await Server.people.list()

  <title>"People"</title>
  <h1>"People"</h1>
  <ul class="list">
    for person in @everyone { <PersonRow person={person}/> }
  </ul>
  <h2>"Invite someone"</h2>
  <form
    class="card short-form"
    on.submit={
      await Server.people.invite(form)
      form.reset()
    }
  >
    <Field label="Their name" name="name" required autocomplete="off"/>
    <Field label="Their email" name="email" type="email" required autocomplete="off"/>
    <label>
      "Their role"
      <select name="role">
        for role in Role.all key role {
          <option value={role}>{role.title}</option>
        }
      </select>
    </label>
    <p class="muted">
      "Readers see the whole catalog. Catalogers enter works, makers and ranges. Rights officers approve ranges and set the term. Admins do all of that, and can demote or disable anyone else, including you."
    </p>
    <button class="primary">"Invite"</button>
  </form>
}

view PersonRow(person: Person) {
  <li tabindex="-1">
    <div>{person.name}<small>{person.email}</small></div>
    if person.is_invited { <span class="badge">"Invited"</span> }
    if person.may_change {
      <menus.Menu aria-label="Role of {person.email}">
        view label() { {person.role.title} <Icon name={icons.chevron_down}/> }
        for role in Role.all key role {
          <menus.RadioItem
            checked={role == person.role}
            on.click={await Server.people.set_role(person.id, role)}
          >
            {role.title}
          </menus.RadioItem>
        }
      </menus.Menu>
      verb = if person.is_disabled { "Enable" } else { "Disable" }
      <button
        aria-label="{verb} {person.email}"
        on.click={await Server.people.set_disabled(person.id, not person.is_disabled)}
      >
        {verb}
      </button>
      if person.is_invited {
        <button
          aria-label="Delete {person.email}"
          on.click={await Server.people.withdraw(person.id)}
        >
          "Delete"
        </button>
      }
    }
  </li>
}
