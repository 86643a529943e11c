// Joining, signing in, and a user's own account.
import calls
import server/backend { Password, Session, User }
import ./account_mail
import ./naming { Name }
import ./player { Profile }
import ./players
import ./roles { Role }
import ./state { database, State }

export query is_organizer(user: User) -> Bool { user.role >= Role.organizer.rank() }
export query is_admin(user: User) -> Bool { user.role >= Role.admin.rank() }

// Anyone may join. The page calls this twice: the first call mails a code, and the second brings
// it. Without that, a stranger could take someone's address, and an organizer might hand them that
// person's games.
export mutation join(
  edit session: Session,
  name: Name,
  email: Text,
  password: Password,
  code: Text?,
) by anyone {
  safe to repeat

  naming.check_legible(name)
  account_mail.check_can_send()
  backend.sign_up_with_code(edit session, email, password, code, database, (draft, user) => {
    players.add(edit draft.state, user.id, Profile { name })
  })
}

export mutation sign_in(edit session: Session, email: Text, password: Password) by anyone {
  safe to repeat

  backend.sign_in(edit session, email, password, database)
}

export mutation change_password(
  edit session: Session,
  user: User,
  old_password: Password,
  new_password: Password,
) {
  backend.change_password(edit session, user, old_password, new_password, database, (_, _) => {})
}
