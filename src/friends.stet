// A player's own friend request. Nothing here reads anyone else's, so no answer or refusal can tell
// them whether it's mutual.
import calls
import server/backend { User }
import server/private_rows { Private }
import ./access
import ./players { Person }
import ./state { FriendRequest, State }

export query mine(user: User, db: State) -> Person? {
  access.own_friend(db, user).map(id => players.person(db, id))
}

// This takes the place of any friend whom they named before.
export mutation name(user: User, edit db: State, friend_id: Text) {
  if friend_id == user.id { fail calls.invalid("Name someone other than yourself.") }
  players.check_in_group(db, friend_id)
  db.requests.put(user.id, Private(user.id, FriendRequest { friend_id }))
}

export mutation clear(user: User, edit db: State) { db.requests.remove(user.id) }
