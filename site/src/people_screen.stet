// The office's accounts. For a proofreader the query is refused, and they get the error page.
import avatar { Avatar }
import ../../src/account
import ../../src/people { Person }
import ../../src/roles { Role }
import ./layout { Field }
import ./office_layout { OfficeLayout }

table title_of(role: Role) -> Str {
  :proofreader => "Proofreader"
  :clerk       => "Clerk"
  :chief       => "Chief clerk"
}

view PeopleScreen() at "/people" in OfficeLayout {
  live everyone = await Server.people.list()
  live is_chief = await Server.account.is_chief()

  <title>"People"</title>
  <hgroup>
    <h1>"People"</h1>
    <p>
      "Proofreaders look, clerks enter, and chief clerks print, publish and record withdrawals."
    </p>
  </hgroup>
  <div class="columns">
    <section class="wide">
      <h2>"In the office"</h2>
      <ul class="list">
        for person in @everyone { <PersonRow person={person} is_chief={@is_chief}/> }
      </ul>
    </section>
    <section><h2>"Invite someone"</h2><InviteForm is_chief={@is_chief}/></section>
  </div>
}

view InviteForm(is_chief: Bool) {
  <form
    on.submit={
      await Server.people.invite(form)
      form.reset()
    }
  >
    <Field label="Their name" name="name" required autocomplete="off"/>
    <Field label="Their email" name="email" type="email" required autocomplete="off"/>
    <label>
      "Their role"
      <select name="role">
        for role in Role.all.filter(it => is_chief or it is :proofreader) key role {
          <option value={role}>{title_of(role)}</option>
        }
      </select>
    </label>
    if is_chief {
      <p class="muted">"A chief clerk can demote or disable any other, including you."</p>
    }
    <button class="primary">"Invite"</button>
  </form>
}

view PersonRow(person: Person, is_chief: Bool) {
  <li tabindex="-1">
    <Avatar name={person.name}/>
    <div>
      {person.name}
      <small>
        "{title_of(person.role)} · {person.email}"
        if person.is_invited { " · invited" }
        if person.is_disabled { " · disabled" }
      </small>
    </div>
    if person.may_change { <PersonButtons person={person} is_chief={is_chief}/> }
  </li>
}

view PersonButtons(person: Person, is_chief: Bool) {
  for role in Role.all.filter(it => is_chief and it != person.role) key role {
    <button
      class="ghost small"
      aria-label="Make {person.email} {role.name}"
      on.click={await Server.people.set_role(person.id, role)}
    >
      "Make {role.name}"
    </button>
  }

  verb = if person.is_disabled { "Enable" } else { "Disable" }

  <button
    class="ghost small"
    aria-label="{verb} {person.email}"
    on.click={await Server.people.set_disabled(person.id, not person.is_disabled)}
  >
    {verb}
  </button>
  if person.is_invited {
    <button
      class="ghost small"
      aria-label="Delete {person.email}"
      on.click={await Server.people.withdraw(person.id)}
    >
      "Delete"
    </button>
  }
}
