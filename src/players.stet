// The people in the group, by the names that they go by.
import calls { Edit }
import text_search
import server/backend { User }
import ./attendance
import ./naming
import ./player { Player, Profile }
import ./state { State }

// A player as the others see them.
pub data Person { key id: Text, name: Text, languages: Text, is_guest: Bool }

pub fn person(db: State, id: Str) -> Person {
  saved = saved_player(db, id)
  Person {
    id,
    name: saved.profile.name,
    languages: saved.profile.languages,
    is_guest: saved.is_guest,
  }
}

// Returns these players in alphabetical order.
pub fn by_name(db: State, ids: [Text]) -> List<Person> {
  ids.map(id => person(db, id)).sorted_by(it => (text_search.fold(it.name), it.id))
}

// An id that has no player, as after a guest's handover, is neither enabled nor disabled.
fn is_enabled(db: State, id: Str) -> Bool { db.players.get(id)?.is_disabled == false }

pub fn is_disabled(db: State, id: Str) -> Bool { db.players.get(id)?.is_disabled == true }

pub fn check_enabled(db: State, id: Str) {
  if not is_enabled(db, id) { fail calls.invalid("That person isn't in the group.") }
}

pub fn is_guest(db: State, id: Str) -> Bool { db.players.get(id)?.is_guest == true }

export query everyone(_: User, db: State) -> List<Person> {
  by_name(db, db.players.all().keys().filter(id => is_enabled(db, id)))
}

export query me(user: User, db: State) -> Person { person(db, user.id) }

export query my_profile(user: User, db: State) -> Profile { saved_player(db, user.id).profile }

export mutation change_profile(user: User, edit db: State, edited: Edit<Profile>) -> Profile {
  save_profile(edit db, user.id, edited)
}

pub fn save_profile(edit db: State, id: Str, edited: Edit<Profile>) -> Profile {
  saved = saved_player(db, id)
  profile = edited.over(saved.profile)
  naming.check_for_profile(db, id, profile.name)
  db.players.put(id, Player { ..saved, profile })
  profile
}

// Adds the player for a new account.
pub fn add(edit db: State, id: Str, profile: Profile) {
  name = naming.numbered_if_taken(db, id, profile.name)
  db.players.insert(id, Player { profile: Profile { ..profile, name } })
}

pub fn disable(edit db: State, id: Str, now: Moment) {
  db.players.put(id, Player { ..saved_player(db, id), is_disabled: true })
  attendance.untick_from_future_games(edit db, id, now)
}

// Their name may have been taken meanwhile.
pub fn enable(edit db: State, id: Str) {
  if not is_disabled(db, id) { return }
  var saved = saved_player(db, id)
  saved.profile.name = naming.numbered_if_taken(db, id, saved.profile.name)
  saved.is_disabled = false
  db.players.put(id, saved)
}

fn saved_player(db: State, id: Str) -> Player {
  db.players.get(id) else panic("every account has a player")
}
