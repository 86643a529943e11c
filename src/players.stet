// The people in the group, by the names that they go by.
import calls { Edit }
import text_search
import server/backend { User }
import ./player { Name, Player, Profile }
import ./state { State }

// A player as the others see them.
pub data Person { key id: Text, name: Text, languages: Text, is_guest: Bool }

pub fn person(db: State, id: Str) -> Person {
  saved = saved_player(db, id)
  Person {
    id,
    name: saved.profile.name,
    languages: saved.profile.languages,
    is_guest: saved.is_guest,
  }
}

// Returns these players in alphabetical order.
pub fn by_name(db: State, ids: [Text]) -> List<Person> {
  ids.map(id => person(db, id)).sorted_by(it => (text_search.fold(it.name), it.id))
}

pub fn check_in_group(db: State, id: Str) {
  if not is_in_group(db, id) { fail calls.invalid("That person isn't in the group.") }
}

fn is_in_group(db: State, id: Str) -> Bool { db.players.get(id)?.has_left == false }

pub fn has_left(db: State, id: Str) -> Bool { db.players.get(id)?.has_left == true }

pub fn is_guest(db: State, id: Str) -> Bool { db.players.get(id)?.is_guest == true }

export query everyone(_: User, db: State) -> List<Person> {
  by_name(db, db.players.all().keys().filter(id => is_in_group(db, id)))
}

export query me(user: User, db: State) -> Person { person(db, user.id) }

export query my_profile(user: User, db: State) -> Profile { saved_player(db, user.id).profile }

export mutation change_profile(user: User, edit db: State, edited: Edit<Profile>) -> Profile {
  save_profile(edit db, user.id, edited)
}

pub fn save_profile(edit db: State, id: Str, edited: Edit<Profile>) -> Profile {
  saved = saved_player(db, id)
  profile = edited.over(saved.profile)
  check_name(profile.name)

  // Someone keeps their name even if an older release let another player have one that reads alike.
  is_kept = profile.name == saved.profile.name and not saved.has_left
  if not is_kept and is_someone_elses(db, profile.name, id) {
    fail calls.invalid(
      "Someone already has that name. Add an initial or a nickname.",
      field: "name",
    )
  }

  db.players.put(id, Player { ..saved, profile })
  profile
}

pub fn check_name(name: Name) {
  if player.reading_of(name).is_empty() {
    fail calls.invalid("Enter a name of up to 40 characters.", field: "name")
  }

  if player.forces_direction(name) {
    fail calls.invalid(
      "That name has a hidden character that forces the direction of its letters. Type it instead of pasting it.",
      field: "name",
    )
  }
}

// Nobody is turned away because their name is taken. They get a number after it, for the moment.
pub fn add(edit db: State, id: Str, profile: Profile) {
  name = free_name(db, id, profile.name)
  db.players.put(id, Player { profile: Profile { ..profile, name }, is_guest: is_guest(db, id) })
}

pub fn leave(edit db: State, id: Str) {
  db.players.put(id, Player { ..saved_player(db, id), has_left: true })
}

pub fn come_back(edit db: State, id: Str) {
  if has_left(db, id) { add(edit db, id, saved_player(db, id).profile) }
}

// Whether this is the player's name, or is taken and would be numbered just as theirs is.
pub fn answers_to(db: State, id: Str, name: Name) -> Bool {
  own = player.reading_of(saved_player(db, id).profile.name)
  player.reading_of(name) == own or player.reading_of(free_name(db, id, name)) == own
}

fn free_name(db: State, id: Str, wanted: Name) -> Name {
  var name = wanted, number = 1
  while is_someone_elses(db, name, id) {
    number += 1
    name = Name.of("{wanted.first_chars(30)} {number}") else panic("that's short enough")
  }

  name
}

pub fn is_someone_elses(db: State, name: Str, own_id: Str) -> Bool {
  db.players.all_with_key(it => it.reading, player.reading_of(name)).keys().any(id => id != own_id)
}

fn saved_player(db: State, id: Str) -> Player {
  db.players.get(id) else panic("every account has a player")
}
