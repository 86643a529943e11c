// The People screen, which lists both accounts and guests. Any organizer can disable or enable a
// guest here, and guests.stet has the rest of what they do for one.
//
// Organizers and admins can change the accounts of a lower rank, and admins can also demote or
// disable each other. Nobody can change their own, so an admin is always left.
//
// Nothing here sets a password or an address, since whoever can do that can sign in as anyone, and
// read what's private to them. People choose their own passwords, by a link that's mailed to them.
import calls
import fields
import server/backend { After, Staff, Tx }
import server/members
import server/password_reset
import ./account_mail
import ./naming { Name }
import ./player { Profile }
import ./players
import ./roles { Role }
import ./state { database, State }

// If the role went to whoever joined first, a stranger could take over a new server. If no admin
// can sign in, a new ADMIN_EMAIL adds another, who can then disable the old ones.
pub fn add_first_admin() {
  members.add_admin_from_env_with(
    "ADMIN_EMAIL",
    "ADMIN_PASSWORD",
    database,
    Role.admin.rank(),
    (draft, admin) => players.add(edit draft.state, admin.id, Profile { name: "Admin" }),
  )
}

// A row of the People screen. Guests are listed too, with no address.
pub data Account {
  key id: Text,
  name: Text,
  email: Text,
  role: Role,
  is_invited: Bool,
  is_disabled: Bool,
  may_change: Bool,
  guest_profile: Profile? = none,
}

pub Account is fields.Fields

export query list(staff: Staff) -> List<Account> { accounts(staff) + guests(database.state()) }

fn accounts(staff: Staff) -> List<Account> {
  database.members().list().items.map(member => Account {
    id: member.id,
    name: players.person(database.state(), member.id).name,
    email: member.name,
    role: roles.with_rank(member.role),
    is_invited: member.invited,
    is_disabled: member.disabled,
    may_change: member.role < staff.role
      or (member.role == staff.role and staff.role >= Role.admin.rank() and member.id != staff.id),
  })
}

fn guests(db: State) -> List<Account> {
  db.players.all().to_list().filter(((_, saved)) => saved.is_guest).map(((id, saved)) => Account {
    id,
    name: saved.profile.name,
    email: "",
    role: :player,
    is_invited: false,
    is_disabled: saved.is_disabled,
    may_change: true,
    guest_profile: saved.profile,
  })
}

// Adds a member, and mails them a link. Until they've used it, inviting them again sends a new one.
// Checking the mail settings needs a port, which a transaction can't use. So this returns `After`,
// and Invitation's `save` is the transaction.
export mutation invite(_: Staff, name: Name, email: Text, role: Role) -> After<Invitation, ()> {
  naming.check_legible(name)
  account_mail.check_can_send()
  After(Invitation { name, email, role })
}

data Invitation { name: Name, email: Text, role: Role }

Invitation is backend.Change {
  fn save(self, staff: Staff, edit db: State, edit tx: Tx) {
    // Everyone keeps their name, their sides, their points and their friends.
    claim every id: Text {
      (if (old db).players.row(id) is some(was) { db.players.row(id) == was })
        and db.friend_named_by(id) == (old db).friend_named_by(id)
    }

    claim identical(db.games, (old db).games)

    if @role is not :player { roles.check_at_least(staff.role, :admin) }
    if tx.members.by_name(@email) is some(holder) and holder.invited {
      naming.check_for_second_invitation(db, holder.id, players.person(db, holder.id).name, @name)
    }

    member = password_reset.invite(edit tx, @email, members.as_staff(staff), database)
    members.set_role(edit tx, member.id, @role.rank(), members.as_staff(staff), database)
    if not db.players.has(member.id) { players.add(edit db, member.id, Profile { name: @name }) }
  }
}

// Removes the account of someone who hasn't accepted, which ends their link and frees their
// address. Their player may have points, so it stays, disabled for good.
export mutation withdraw(staff: Staff, edit db: State, edit tx: Tx, id: Text) {
  members.withdraw_invitation(edit tx, id, members.as_staff(staff), database)
  players.disable(edit db, id, tx.now)
}

export mutation set_role(staff: Staff, edit _db: State, edit tx: Tx, id: Text, role: Role) {
  roles.check_at_least(staff.role, :admin)
  members.set_role(edit tx, id, role.rank(), members.as_staff(staff), database)
}

// A disabled account is signed out, and can't sign in. A guest has no account, only a player.
export mutation set_disabled(
  staff: Staff,
  edit db: State,
  edit tx: Tx,
  id: Text,
  is_disabled: Bool,
) {
  has_account = not players.is_guest(db, id)
  if is_disabled {
    if has_account {
      members.disable(edit tx, id, members.as_staff(staff), database)
    }

    players.disable(edit db, id, tx.now)
  } else {
    if has_account {
      members.enable(edit tx, id, members.as_staff(staff), database)
    }

    players.enable(edit db, id)
  }
}
