// The supervisor's list of accounts.
import avatar { Avatar }
import locale
import widgets/dialog
import widgets/toasts
import ../../share/roles { Role }
import ../../src/people { Person }
import ./layout { Field }
import ./shell { Shell }

view PeopleScreen() at "/people" in Shell {
  live everyone = await Server.people.list()

  <title>"People"</title>
  <header>
    <hgroup>
      <h1>"People"</h1>
      <p>
        "Each person has one role. An officer keeps theirs until they're retired from the turn."
      </p>
    </hgroup>
  </header>
  <div class="columns">
    <ul class="list wide">
      for person in by_name(@everyone) { <PersonRow person={person}/> }
    </ul>
    <InviteForm/>
  </div>
}

fn by_name(take everyone: List<Person>) -> List<Person> {
  locale.sort_by(edit everyone, person => person.name)
  everyone
}

table describe(role: Role) -> Str {
  :officer    => "Officers are dealt files. A new one takes the last place in the fixed order."
  :clerk      => "Clerks register files, and aren't told who gets them."
  :supervisor => "Supervisors see everything, and can demote or disable each other."
}

view InviteForm() {
  <form
    class="card aside"
    on.submit={
      await Server.people.invite(form)
      form.reset()
      toasts.show("The invitation is on its way.", kind: :success)
    }
  >
    <h2>"Invite someone"</h2>
    <Field label="Their name" name="name" required autocomplete="off"/>
    <Field label="Their email" name="email" type="email" required autocomplete="off"/>
    <label>
      "Their role"
      <select name="role">
        for role in Role.all { <option value={role}>{role.title}</option> }
      </select>
    </label>
    for role in Role.all { <small class="muted">{describe(role)}</small> }
    <button class="primary">"Invite"</button>
  </form>
}

view PersonRow(person: Person) {
  <li tabindex="-1" class="person">
    <Avatar name={person.name}/>
    <div>
      <p class="row">
        <strong>{person.name}</strong>
        <span class="badge">{person.role.title}</span>
        if person.is_retired { <span class="badge hue-1">"Retired"</span> }
        if person.is_invited { <span class="badge warning">"Invited"</span> }
        if person.is_disabled { <span class="badge danger">"Disabled"</span> }
      </p>
      <small>{person.email}</small>
    </div>
    if person.may_change { <AccountButtons person={person}/> }
  </li>
}

view AccountButtons(person: Person) {
  fn give_role(role: Role) {
    question: Text = "Change {person.name}'s role to {role.name}?"
    if await dialog.confirm(question, detail: describe(role), accept: "Change role") {
      await Server.people.set_role(person.id, role)
    }
  }

  fn disable() {
    detail = "They'll be signed out. An officer is marked away, and keeps their open files."
    question: Text = "Disable {person.name}'s account?"
    if await dialog.confirm(
      question,
      detail: detail,
      accept: "Disable account",
      is_destructive: true,
    ) {
      await Server.people.set_disabled(person.id, true)
    }
  }

  <span class="row buttons">
    for role in person.other_roles {
      <button
        class="ghost small"
        aria-label="Make {person.name} {role.name}"
        on.click={await give_role(role)}
      >
        "Make {role.name}"
      </button>
    }
    if person.is_invited {
      <button
        class="small"
        aria-label="Withdraw {person.name}'s invitation"
        on.click={await Server.people.withdraw(person.id)}
      >
        "Withdraw"
      </button>
    }
    if person.is_disabled {
      <button
        class="small"
        aria-label="Enable {person.name}"
        on.click={await Server.people.set_disabled(person.id, false)}
      >
        "Enable"
      </button>
    } else if not person.is_invited {
      <button class="small" aria-label="Disable {person.name}" on.click={await disable()}>
        "Disable"
      </button>
    }
  </span>
}
