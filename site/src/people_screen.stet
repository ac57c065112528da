// The supervisors' list of accounts. For anyone else the query is refused, and they get the error
// page.
import avatar { Avatar }
import locale
import widgets/dialog
import widgets/toasts
import ../../src/account
import ../../src/people { Person, Undone }
import ../../src/roles { Role }
import ./layout { Field, Shell }

view PeopleScreen() at "/people" in Shell {
  live everyone = await Server.people.list()
  live is_admin = await Server.account.is_admin()

  <title>"People"</title>
  <h1>"People"</h1>
  <div class="columns">
    <ul class="list wide">
      for person in @everyone { <PersonRow person={person} is_admin={@is_admin}/> }
    </ul>
    <InvitationForm is_admin={@is_admin}/>
  </div>
}

view InvitationForm(is_admin: Bool) {
  <form
    class="card"
    on.submit={
      await Server.people.invite(form)
      form.reset()
    }
  >
    <h2>"Invite someone"</h2>
    <Field label="Their name" name="name" required autocomplete="off"/>
    <Field label="Their email" name="email" type="email" required autocomplete="off"/>
    <label>
      "Their role"
      <select name="role">
        for role in Role.all.filter(it => is_admin or it is :sewer) key role {
          <option value={role}>{role.name}</option>
        }
      </select>
    </label>
    if is_admin {
      <p class="muted">"An admin can demote or disable any other admin, including you."</p>
    }
    <button class="primary">"Invite"</button>
  </form>
}

view PersonRow(person: Person, is_admin: Bool) {
  <li tabindex="-1">
    <Avatar name={person.name}/>
    <div>{person.name} <small>"{person.role.name} · {person.email}"</small></div>
    if person.is_invited { <span class="badge">"Invited"</span> }
    if person.is_disabled { <span class="badge warning">"Disabled"</span> }
    if person.may_change {
      for role in Role.all.filter(it => is_admin and it != person.role) key role {
        <button
          class="ghost small"
          aria-label="Make {person.email} {role.name}"
          on.click={report_withdrawn(person, await Server.people.set_role(person.id, role))}
        >
          "Make {role.name}"
        </button>
      }
      verb = if person.is_disabled { "Enable" } else { "Disable" }
      <button
        aria-label="{verb} {person.email}"
        on.click={
          if person.is_disabled {
            _ = await Server.people.set_disabled(person.id, false)
          } else {
            await disable(person)
          }
        }
      >
        {verb}
      </button>
      if person.is_invited {
        <button
          aria-label="Delete {person.email}"
          on.click={await Server.people.withdraw(person.id)}
        >
          "Delete"
        </button>
      }
    }
  </li>
}

fn disable(person: Person) {
  held = await Server.people.bundles_held(person.id)
  if not held.is_empty() {
    question = "Disable {person.name}?"
    detail = "This puts back {bundles_named(held)}, which you'll need to collect from them."
    if not await dialog.confirm(question, detail: detail, accept: "Disable and put back") { return }
  }

  // They can go on claiming and finishing while the question is open.
  Undone { put_back, withdrawn } = await Server.people.set_disabled(person.id, true)
  report_withdrawn(person, withdrawn)
  if put_back.any(number => not held.has(number)) {
    notice = "{person.name} had just claimed more. Collect {bundles_named(put_back)} from them."
    toasts.show(notice, kind: :warning, duration: 0s)
  }
}

fn report_withdrawn(sender: Person, addresses: [Text]) {
  if addresses.is_empty() { return }
  noun = if addresses.size == 1 { "invitation" } else { "invitations" }
  notice = "Withdrew {sender.name}'s {noun} to {locale.list(addresses.sorted())}."
  toasts.show(notice, kind: :warning, duration: 0s)
}

fn bundles_named(numbers: [Int]) -> Text {
  noun = if numbers.size == 1 { "bundle" } else { "bundles" }
  "{noun} {locale.list(numbers.sorted().map(number => "{number}"))}"
}
