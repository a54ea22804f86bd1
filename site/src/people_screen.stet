// The office's list of accounts. For anyone else the query is refused, and they get the error page.
import avatar { Avatar }
import icons { Icon }
import messages { translate }
import widgets/dialog
import widgets/menus { MenuItem }
import widgets/toasts
import ../../src/account
import ../../src/people { Person }
import ../../src/roles { Role }
import ./layout { Field, Heading, Shell }
import ./words { say }

fn role_name(role: Role) -> Text {
  match role {
    :family => translate("Family")
    :coordinator => translate("Coordinator")
    :admin => translate("Admin")
  }
}

view PeopleScreen() at "/people" in Shell {
  live everyone = await Server.people.list()
  live is_admin = await Server.account.is_admin()

  <Heading
    title={translate("People")}
    detail={translate("Each person that you invite is mailed a link to choose a password.")}
  />
  <div class="columns people">
    <InvitationForm is_admin={@is_admin}/>
    <ul class="list wide">
      for person in @everyone { <PersonRow person={person} is_admin={@is_admin}/> }
    </ul>
  </div>
}

view InvitationForm(is_admin: Bool) {
  <form
    class="card"
    on.submit={
      await Server.people.invite(form)
      form.reset()
      toasts.show(translate("The invitation is on its way."), kind: :success)
    }
  >
    <div class="stack">
      <Field label={translate("Their name")} name="name" required autocomplete="off"/>
      <Field
        label={translate("Their email")}
        name="email"
        type="email"
        required
        autocomplete="off"
      />
      <label>
        {translate("Their role")}
        <select name="role">
          for role in Role.all.filter(it => is_admin or it is :family) key role {
            <option value={role}>{role_name(role)}</option>
          }
        </select>
      </label>
    </div>
    if is_admin {
      <p class="muted">
        {translate("An admin can demote or disable any other admin, including you.")}
      </p>
    }
    <footer><button class="primary">{translate("Invite")}</button></footer>
  </form>
}

view PersonRow(person: Person, is_admin: Bool) {
  <li tabindex="-1">
    <Avatar name={person.name}/>
    <div>
      <span class="row">
        {person.name}
        if person.is_invited { <span class="badge warning">{translate("Invited")}</span> }
        if person.is_disabled { <span class="badge danger">{translate("Disabled")}</span> }
      </span>
      <small>"{role_name(person.role)} · {person.email}"</small>
    </div>
    if person.may_change { <PersonMenu person={person} is_admin={is_admin}/> }
  </li>
}

view PersonMenu(person: Person, is_admin: Bool) {
  action set_role(role: Role) {
    skip if running

    if await may_leave_line(person) { await Server.people.set_role(person.id, role) }
  }

  action set_disabled(is_disabled: Bool) {
    skip if running

    if await may_leave_line(person) { await Server.people.set_disabled(person.id, is_disabled) }
  }

  <menus.Menu class="icon ghost" aria-label="{translate("Edit")} {person.email}">
    view label() { <Icon name={icons.ellipsis}/> }
    for role in Role.all.filter(it => is_admin and it != person.role) key role {
      <MenuItem on.click={set_role(role)}>{say(:make_role(role_name(role)))}</MenuItem>
    }
    if person.is_disabled {
      <MenuItem on.click={set_disabled(false)}>{translate("Enable")}</MenuItem>
    } else {
      <MenuItem on.click={set_disabled(true)}>{translate("Disable")}</MenuItem>
    }
    if person.is_invited {
      <MenuItem on.click={Server.people.withdraw(person.id)}>{translate("Delete")}</MenuItem>
    }
  </menus.Menu>
}

// Asks first if a change would take a family out of the line.
fn may_leave_line(person: Person) -> Bool {
  if person.role is not :family or person.is_disabled { return true }
  await dialog.confirm(
    say(:ask_retire(person.name)),
    detail: translate(
      "Its open offers will be withdrawn, and its free nights closed. Guests that it has accepted stay booked."
    ),
    accept: translate("Yes, go on"),
    is_destructive: true,
  )
}
