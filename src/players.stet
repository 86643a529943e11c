// The people in the group, by the names that they go by.
import calls { Edit }
import text_search
import server/backend { User }
import ./naming
import ./player { Player, Profile }
import ./state { State }

// A player as the others see them.
pub data Person { key id: Text, name: Text, languages: Text, is_guest: Bool }

pub fn person(db: State, id: Str) -> Person {
  saved = saved_player(db, id)
  Person {
    id,
    name: saved.profile.name,
    languages: saved.profile.languages,
    is_guest: saved.is_guest,
  }
}

// Returns these players in alphabetical order.
pub fn by_name(db: State, ids: [Text]) -> List<Person> {
  ids.map(id => person(db, id)).sorted_by(it => (text_search.fold(it.name), it.id))
}

pub fn check_in_group(db: State, id: Str) {
  if not is_in_group(db, id) { fail calls.invalid("That person isn't in the group.") }
}

fn is_in_group(db: State, id: Str) -> Bool { db.players.get(id)?.has_left == false }

pub fn has_left(db: State, id: Str) -> Bool { db.players.get(id)?.has_left == true }

pub fn is_guest(db: State, id: Str) -> Bool { db.players.get(id)?.is_guest == true }

export query everyone(_: User, db: State) -> List<Person> {
  by_name(db, db.players.all().keys().filter(id => is_in_group(db, id)))
}

export query me(user: User, db: State) -> Person { person(db, user.id) }

export query my_profile(user: User, db: State) -> Profile { saved_player(db, user.id).profile }

export mutation change_profile(user: User, edit db: State, edited: Edit<Profile>) -> Profile {
  save_profile(edit db, user.id, edited)
}

pub fn save_profile(edit db: State, id: Str, edited: Edit<Profile>) -> Profile {
  saved = saved_player(db, id)
  profile = edited.over(saved.profile)
  naming.check_for_profile(db, id, profile.name)
  db.players.put(id, Player { ..saved, profile })
  profile
}

pub fn add(edit db: State, id: Str, profile: Profile) {
  name = naming.numbered_if_taken(db, id, profile.name)
  db.players.put(id, Player { profile: Profile { ..profile, name }, is_guest: is_guest(db, id) })
}

pub fn leave(edit db: State, id: Str) {
  db.players.put(id, Player { ..saved_player(db, id), has_left: true })
}

pub fn come_back(edit db: State, id: Str) {
  if has_left(db, id) { add(edit db, id, saved_player(db, id).profile) }
}

fn saved_player(db: State, id: Str) -> Player {
  db.players.get(id) else panic("every account has a player")
}
