// The manager's list of accounts. For anyone else the query is refused, and they get the error
// page.
import avatar { Avatar }
import icons { Icon }
import widgets/dialog
import widgets/menus { Menu, MenuItem }
import widgets/toasts
import ../../src/people { Person, Uninvited }
import ../../src/roles { Role }
import ./layout { Shell }
import ./parts { Field }

view PeopleScreen() at "/people" in Shell {
  live everyone = await Server.people.list()
  var withdrawn: (Text, List<Uninvited>)? = none

  <title>"People"</title>
  <h1>"People"</h1>
  <div class="columns">
    <ul class="list wide">
      for person in @everyone {
        <PersonRow
          person={person}
          on.change={if not value.is_empty() { @withdrawn = (person.name, value) }}
        />
      }
    </ul>
    <InvitationForm/>
  </div>
  if @withdrawn is some((sender, uninvited)) {
    <UninvitedDialog sender={sender} uninvited={uninvited} on.close={@withdrawn = none}/>
  }
}

view InvitationForm() {
  <form
    class="card"
    on.submit={
      await Server.people.invite(form)
      form.reset()
      toasts.show("The invitation is on its way.", kind: :success)
    }
  >
    <h2>"Invite someone"</h2>
    <Field label="Their name" name="name" required autocomplete="off"/>
    <Field label="Their email" name="email" type="email" required autocomplete="off"/>
    <label>
      "Their role"
      <select name="role">
        for role in Role.all { <option value={role}>{role.label}</option> }
      </select>
    </label>
    <p class="muted">"A manager sees everyone's earnings, and can demote or disable you."</p>
    <button class="primary">"Invite"</button>
  </form>
}

view PersonRow(person: Person, on.change: List<Uninvited>) {
  <li tabindex="-1">
    <Avatar name={person.name}/>
    <div>{person.name}<small>{person.email}</small></div>
    if person.is_invited { <span class="badge warning">"Invited"</span> }
    if person.is_disabled { <span class="badge danger">"Disabled"</span> }
    <span class="badge">{person.role.label}</span>
    if person.may_change {
      <PersonMenu person={person} on.change={on.change(value)}/>
    }
  </li>
}

view PersonMenu(person: Person, on.change: List<Uninvited>) {
  fn set_role(role: Role) {
    uninvited = await Server.people.set_role(person.id, role)
    await on.change(uninvited)
  }

  fn set_disabled(is_disabled: Bool) {
    uninvited = await Server.people.set_disabled(person.id, is_disabled)
    await on.change(uninvited)
  }

  <Menu class="ghost icon" aria-label="Change {person.email}">
    view label() { <Icon name={icons.ellipsis}/> }
    if person.role is :adviser {
      <MenuItem on.click={await set_role(:manager)}>"Make a manager"</MenuItem>
    } else {
      <MenuItem on.click={await set_role(:adviser)}>"Make an adviser"</MenuItem>
    }
    <MenuItem on.click={await set_disabled(not person.is_disabled)}>
      if person.is_disabled { "Enable" } else { "Disable" }
    </MenuItem>
    if person.is_invited {
      <MenuItem on.click={await Server.people.withdraw(person.id)}>
        "Withdraw the invitation"
      </MenuItem>
    }
  </Menu>
}

view UninvitedDialog(sender: Str, uninvited: List<Uninvited>, on.close) {
  <dialog.Dialog aria-label="Invitations withdrawn" on.close={on.close()}>
    <h2>"Invitations withdrawn"</h2>
    <p>"These unused invitations had been sent by {sender}"</p>
    <ul class="list">
      for person in uninvited {
        <li><div>{person.name}<small>{person.email}</small></div></li>
      }
    </ul>
    <footer><button on.click={on.close()}>"Close"</button></footer>
  </dialog.Dialog>
}
