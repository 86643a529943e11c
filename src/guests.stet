// Walk-ins, who play without an account. An organizer does for them what others do for themselves.
import calls { Edit }
import server/backend { Staff, Tx }
import ./access
import ./naming
import ./player { Player, Profile }
import ./players
import ./state { State }

// Adds a guest to the group, ticks them for the game `id`, and returns the guest's id.
export mutation add(_: Staff, edit db: State, edit tx: Tx, id: Text, profile: Profile) -> Text {
  claim if succeeds {
    not (old db).players.has(result)
      and db.players.row(result) == Player { profile, is_guest: true }
      and db.games.row(id) is some(now)
      and now.coming.has(result)
  }

  var saved = access.game_for(db, tx, id, :tick_others)
  naming.check_for_new_guest(db, profile.name)
  guest_id = tx.new_id()
  db.players.insert(guest_id, Player { profile, is_guest: true })
  saved.set_coming(guest_id, true)
  db.games.put(id, saved)
  guest_id
}

export mutation change_profile(
  staff: Staff,
  edit db: State,
  id: Text,
  edited: Edit<Profile>,
) -> Profile {
  _ = access.guest(db, staff, id)
  players.save_profile(edit db, id, edited)
}
