// Making friend requests. Nothing here reads one but the caller's own, so no answer or refusal can
// tell them whether it's mutual, or whether a guest has one.
import calls
import server/backend { Staff, User }
import ./access
import ./players
import ./state { State }

// `has_left` says that the friend is disabled, in the words that the page uses to other players.
// Someone may be added again under the same name, but is then another player.
pub data Friend { id: Text, name: Text, has_left: Bool }

export query mine(user: User, db: State) -> Friend? {
  claim succeeds and result?.id == db.friend_named_by(user.id)
  claim if succeeds and result is some(friend) {
    db.players.row(friend.id)?.is_disabled == friend.has_left
  }

  id = try access.own_friend(db, user)
  Friend { id, name: players.person(db, id).name, has_left: players.is_disabled(db, id) }
}

// This takes the place of any friend whom they named before.
export mutation name(user: User, edit db: State, friend_id: Text) {
  claim succeeds == (friend_id != user.id and (old db).players.row(friend_id)?.is_disabled == false)
  claim if succeeds { only_sets_request(old db, db, user.id, friend_id) }

  if friend_id == user.id { fail calls.invalid("Name someone other than yourself.") }
  players.check_enabled(db, friend_id)
  db.set_request(user.id, friend_id)
}

export mutation clear(user: User, edit db: State) {
  claim succeeds and only_sets_request(old db, db, user.id, none)

  db.set_request(user.id, none)
}

// Enters, replaces or clears the request of the guest `id`. Nothing reads it back.
export mutation set_for_guest(staff: Staff, edit db: State, id: Text, friend_id: Text?) {
  claim succeeds
    == ((old db).players.row(id)?.is_guest == true
      and if friend_id is some(friend) {
        friend != id and (old db).players.row(friend)?.is_disabled == false
      })

  claim if succeeds { only_sets_request(old db, db, id, friend_id) }

  _ = access.guest(db, staff, id)
  if friend_id == id { fail calls.invalid("Choose someone other than the guest.") }
  if friend_id is some(friend) { players.check_enabled(db, friend) }
  db.set_request(id, friend_id)
}

// The request is saved, and leaves no trace in the tables that others can read.
spec fn only_sets_request(before: State, after: State, player_id: Str, friend: Text?) -> Bool {
  after.friend_named_by(player_id) == friend
    and identical(after.players, before.players)
    and identical(after.games, before.games)
}
