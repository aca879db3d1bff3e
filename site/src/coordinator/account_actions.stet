// What coordinators and admins do to other people's accounts.
import icons { Icon }
import widgets/dialog
import widgets/menus { Menu, MenuItem }
import widgets/toasts
import ../../../share/names { shown }
import ../../../src/people
import ../../../src/roles { Role }
import ../../../src/roster { Entry }
import ../layout { Field }

pub view AccountMenu(entry: Entry, is_admin: Bool) {
  fn disable() {
    title = "Disable {shown(entry.name)}'s account?"
    detail = "They won't be able to sign in. Unless their foursome is confirmed, they'll also leave the study, which ends their pair and calls off any proposal."
    if await dialog.confirm(title, detail, accept: "Disable the account", is_destructive: true) {
      await Server.people.set_disabled(entry.id, true)
    }
  }

  <Menu class="ghost icon small" aria-label="Change {entry.email}">
    view label() { <Icon name={icons.ellipsis}/> }
    for role in Role.all.filter(it => is_admin and it != entry.role) key role {
      <MenuItem on.click={await Server.people.set_role(entry.id, role)}>
        "Make {role.name}"
      </MenuItem>
    }
    if entry.stage is :disabled {
      <MenuItem on.click={await Server.people.set_disabled(entry.id, false)}>"Enable"</MenuItem>
    } else {
      <MenuItem on.click={await disable()}>"Disable"</MenuItem>
    }
    if entry.is_invited {
      <MenuItem on.click={await Server.people.withdraw(entry.id)}>
        "Withdraw the invitation"
      </MenuItem>
    }
  </Menu>
}

pub view InviteDialog(is_admin: Bool, on.close) {
  <dialog.Dialog aria-label="Invite someone" on.close={on.close()}>
    <form
      on.submit={
        await Server.people.invite(form)
        form.reset()
        toasts.show("Their invitation is on its way.", kind: :success)
        on.close()
      }
    >
      <h2>"Invite someone"</h2>
      <Field label="Their name" name="name" required autocomplete="off"/>
      <Field label="Their email" name="email" type="email" required autocomplete="off"/>
      <label>
        "Their role"
        <select name="role">
          for role in Role.all.filter(it => is_admin or it is :volunteer) key role {
            <option value={role}>{role.name}</option>
          }
        </select>
      </label>
      if is_admin {
        <p class="muted">"An admin can demote or disable any other admin, including you."</p>
      }
      <footer>
        <button class="primary">"Invite"</button>
        <button type="button" on.click={on.close()}>"Cancel"</button>
      </footer>
    </form>
  </dialog.Dialog>
}
