// The cooks' list of accounts. For anyone else the query is refused, and they get the error page.
import avatar { Avatar }
import editing { Draft }
import icons { Icon }
import widgets/dialog
import widgets/menus
import widgets/toasts
import ../../share/shifts { Shift }
import ../../src/account
import ../../src/crew
import ../../src/people { Person }
import ../../src/roles { Role }
import ./layout { Field, Shell }

view PeopleScreen() at "/people" in Shell {
  live everyone = await Server.people.list()
  live is_admin = await Server.account.is_admin()

  // The form outlasts its row, so that it can say why an invitation that's withdrawn is refused.
  var correcting: Person? = none

  <title>"People"</title>
  <hgroup>
    <h1>"People"</h1>
    <p>"You can list someone at a dinner as soon as they're invited."</p>
  </hgroup>
  <div class="with-aside">
    <ul class="list people">
      for person in @everyone {
        <PersonRow person={person} is_admin={@is_admin} on.correct={@correcting = person}/>
      }
    </ul>
    <InviteForm is_admin={@is_admin}/>
  </div>
  if @correcting is some(opened) {
    <AddressDialog
      person={@everyone.first_where(it => it.id == opened.id) else opened}
      on.close={@correcting = none}
    />
  }
}

view InviteForm(is_admin: Bool) {
  <form
    class="card"
    on.submit={
      await Server.people.invite(form)
      form.reset()
      toasts.show("The invitation is on its way.", kind: :success)
    }
  >
    <h2>"Invite someone"</h2>
    <Field label="Their name" name="name" required autocomplete="off"/>
    <Field label="Their email" name="email" type="email" required autocomplete="off"/>
    <label>
      "Their shift"
      <select name="shift">
        for shift in Shift.all { <option value={shift}>{shift.label}</option> }
      </select>
    </label>
    <label>
      "Their role"
      <select name="role">
        for role in Role.all.filter(it => is_admin or it is :crew) key role {
          <option value={role}>{role.name}</option>
        }
      </select>
    </label>
    if is_admin {
      <p class="muted">"An admin can demote or disable any other admin, including you."</p>
    }
    <button class="primary">"Invite"</button>
  </form>
}

view AddressDialog(person: Person, on.close) {
  var draft = Draft.of(person.email)

  <dialog.Dialog aria-label="Correct {person.name}'s address" on.close={on.close()}>
    <form
      edits={edit @draft}
      key={person.id}
      on.submit={
        await Server.people.correct_address(person.id, form)
        toasts.show("A new link is on its way.", kind: :success)
        on.close()
      }
    >
      <h2>"Correct {person.name}'s address"</h2>
      <Field label="Email" type="email" value={edit @draft} required autocomplete="off" autofocus/>
      <p class="muted">"They keep their dinners, and their earlier links stop working."</p>
      <footer>
        <button class="primary">"Send a new link"</button>
        <button type="button" on.click={on.close()}>"Cancel"</button>
      </footer>
    </form>
  </dialog.Dialog>
}

view PersonRow(person: Person, is_admin: Bool, on.correct) {
  live shift = Server.crew.set_shift.pending_for(person.id)?.shift else person.shift

  <li tabindex="-1">
    <Avatar name={person.name} class="wide-only"/>
    <div>
      "{person.name} "
      if person.role is not :crew { <span class="badge primary">{person.role.name}</span> }
      if person.is_invited { <span class="badge warning">"invited"</span> }
      if person.is_disabled { <span class="badge">"disabled"</span> }
      <small>{person.email}</small>
    </div>
    <select
      aria-label="{person.name}'s shift"
      value={@shift}
      on.change={Server.crew.set_shift(person.id, value)}
    >
      for choice in Shift.all { <option value={choice}>{choice.label}</option> }
    </select>
    <AccountMenu person={person} is_admin={is_admin} on.correct={on.correct()}/>
  </li>
}

view AccountMenu(person: Person, is_admin: Bool, on.correct) {
  <menus.Menu
    class="ghost icon"
    aria-label="Manage {person.email}"
    disabled={not person.may_change}
  >
    view label() { <Icon name={icons.ellipsis}/> }
    for role in Role.all.filter(it => is_admin and it != person.role) key role {
      <menus.MenuItem on.click={Server.people.set_role(person.id, role)}>
        "Make {role.name}"
      </menus.MenuItem>
    }
    <menus.MenuItem on.click={Server.people.set_disabled(person.id, not person.is_disabled)}>
      if person.is_disabled { "Enable" } else { "Disable" }
    </menus.MenuItem>
    if person.is_invited and not person.is_disabled {
      <menus.MenuItem on.click={on.correct()}>"Correct address"</menus.MenuItem>
    }
    if person.is_invited {
      <menus.MenuItem on.click={Server.people.withdraw(person.id)}>
        "Withdraw invitation"
      </menus.MenuItem>
    }
  </menus.Menu>
}
