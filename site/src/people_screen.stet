// The organizers' list of accounts and guests. For anyone else the query is refused, and they get
// the error page.
import icons { Icon }
import messages { translate }
import extra/data_table { column }
import widgets/menus
import widgets/toasts
import ../../src/account
import ../../src/people { Account }
import ../../src/players { Person }
import ../../src/roles { Role }
import ./guest_forms { GuestBadge, GuestFriendDialog, GuestProfileDialog }
import ./handover_views { HandoverDialog }
import ./layout { Field }
import ./shell { Shell }
import ./wording { say }

view PeopleScreen() at "/people" in Shell {
  live everyone = await Server.people.list()
  live is_admin = await Server.account.is_admin()

  <title>{translate("People")}</title>
  <h1>{translate("People")}</h1>
  <InvitationForm is_admin={@is_admin}/>
  <AccountTable accounts={@everyone} is_admin={@is_admin}/>
}

view InvitationForm(is_admin: Bool) {
  <form
    class="card"
    on.submit={
      await Server.people.invite(form)
      form.reset()
      toasts.show(translate("The invitation is on its way."), kind: :success)
    }
  >
    <hgroup>
      <h2>{translate("Invite someone")}</h2>
      <p>{translate("You can tick them for a game at once, even before they accept.")}</p>
    </hgroup>
    <div class="invitation">
      <Field label={translate("Their name")} name="name" required autocomplete="off"/>
      <Field
        label={translate("Their email")}
        name="email"
        type="email"
        required
        autocomplete="off"
      />
      <label>
        {translate("Their role")}
        <select name="role">
          for role in Role.all.filter(it => is_admin or it is :player) key role {
            <option value={role}>{role_name(role)}</option>
          }
        </select>
      </label>
    </div>
    if is_admin {
      <p class="muted">
        {translate("An admin can demote or disable any other admin, including you.")}
      </p>
    }
    <button class="primary">{translate("Invite")}</button>
  </form>
}

// What an organizer does for a guest, each in a dialog.
type Errand = change_profile | name_friend | hand_over

view AccountTable(accounts: List<Account>, is_admin: Bool) {
  var open: (Text, Errand)? = none
  live columns = [
    column("name", translate("Name")),
    column("email", translate("Email")),
    column("role", translate("Role")),
    data_table.actions_column(translate("Account")),
  ]
  live table = data_table.table(accounts, it => it.id, @columns, default_sort: "name")

  <data_table.Search table={@table}/>
  <data_table.Table table={@table} label={translate("People")}>
    view cell(person, field) {
      match field {
        "role" => <RoleAndStatus person={person}/>
        "actions" => if person.may_change {
          <AccountMenu person={person} is_admin={is_admin} on.errand={@open = (person.id, value)}/>
        }
        else => "{@table.cell_text(person, field)}"
      }
    }
  </data_table.Table>
  <data_table.Footer table={@table}/>
  if @open is some((id, errand)) and accounts.first_where(it => it.id == id) is some(guest) {
    <GuestDialog guest={guest} errand={errand} on.close={@open = none}/>
  }
}

view GuestDialog(guest: Account, errand: Errand, on.close) {
  profile = guest.guest_profile else return

  person = Person { id: guest.id, name: profile.name, languages: profile.languages, is_guest: true }

  match errand {
    :change_profile => <GuestProfileDialog id={guest.id} profile={profile} on.close={on.close()}/>
    :name_friend => <GuestFriendDialog guest={person} on.close={on.close()}/>
    :hand_over => <HandoverDialog guest={person} on.close={on.close()}/>
  }
}

view RoleAndStatus(person: Account) {
  <span class="row" style.gap="0.4rem" style.flex-wrap="wrap">
    if person.guest_profile is none { {role_name(person.role)} } else { <GuestBadge/> }
    if person.is_invited { <span class="badge">{translate("Invited")}</span> }
    if person.is_disabled { <span class="badge danger">{translate("Disabled")}</span> }
  </span>
}

view AccountMenu(person: Account, is_admin: Bool, on.errand: Errand) {
  live is_guest = person.guest_profile is not none

  <menus.Menu class="icon ghost small" aria-label={say(:manage(person.name))}>
    view label() { <Icon name={icons.ellipsis}/> }
    if @is_guest {
      <menus.MenuItem on.click={on.errand(:change_profile)}>
        {translate("Change name or languages")}
      </menus.MenuItem>
      <menus.MenuItem on.click={on.errand(:name_friend)}>
        {translate("Name their friend")}
      </menus.MenuItem>
      <menus.MenuItem on.click={on.errand(:hand_over)}>
        {translate("Hand over their games")}
      </menus.MenuItem>
    }
    for role in Role.all.filter(it => is_admin and not @is_guest and it != person.role) key role {
      <menus.MenuItem on.click={Server.people.set_role(person.id, role)}>
        {say(:give_role(role_name(role)))}
      </menus.MenuItem>
    }
    <menus.MenuItem on.click={Server.people.set_disabled(person.id, not person.is_disabled)}>
      if person.is_disabled { {translate("Enable")} } else { {translate("Disable")} }
    </menus.MenuItem>
    if person.is_invited {
      <menus.MenuItem on.click={Server.people.withdraw(person.id)}>
        {translate("Withdraw the invitation")}
      </menus.MenuItem>
    }
  </menus.Menu>
}

fn role_name(role: Role) -> Text {
  match role {
    :player => translate("Player")
    :organizer => translate("Organizer")
    :admin => translate("Admin")
  }
}
