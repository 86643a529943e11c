// The rules for a player's name. No two may read alike, so that nobody names the wrong friend, but
// a disabled player's name is free for others.
import calls
import unicode
import ./state { State }

// A name that's entered also has to pass `check_legible`. That isn't part of this type, since names
// that were saved without it still have to load.
pub type Name = Text
  where not unicode.trim(it).is_empty() and it.char_count() <= 40,
    "Enter a name of up to 40 characters."

// ## Entering a name

pub fn check_legible(name: Name) {
  if reading_of(name).is_empty() {
    fail calls.invalid("Enter a name of up to 40 characters.", field: "name")
  }

  if forces_direction(name) {
    fail calls.invalid(
      "That name has a hidden character that forces the direction of its letters. Type it instead of pasting it.",
      field: "name",
    )
  }
}

// A guest gets no number, since they may be someone who is coming back.
pub fn check_for_new_guest(db: State, name: Name) {
  check_legible(name)
  if not holders(db, name).is_empty() {
    fail calls.invalid(
      "Someone already has that name. If it's the same person, tick them. If not, add an initial.",
      field: "name",
    )
  }
}

pub fn check_for_profile(db: State, id: Str, name: Name) {
  check_legible(name)

  // An older release may have let in a look-alike, which mustn't stop them saving their languages.
  if db.players.get(id) is some(own) and not own.is_disabled and own.profile.name == name { return }

  if is_someone_elses(db, name, id) {
    fail calls.invalid(
      "Someone already has that name. Add an initial or a nickname.",
      field: "name",
    )
  }
}

// An address has one player, so a second person who was invited there would get the first's games.
// "Ann 2" may be invited again as "Ann", for as long as that would be given the same number.
pub fn check_for_second_invitation(db: State, id: Str, saved_name: Str, name: Name) {
  own = reading_of(saved_name)
  if reading_of(name) == own or reading_of(numbered_if_taken(db, id, name)) == own { return }

  fail calls.invalid(
    `That address belongs to {name}, who has been invited. Someone without their own address can play as a guest.`,
    field: "email",
  ).with_value("name", saved_name)
}

// Of a Name's 40 characters, this leaves room for a space and nine digits.
const length_before_number = 30

// Nobody who joins, is invited or is enabled is turned away because their name is taken.
pub fn numbered_if_taken(db: State, id: Str, wanted: Name) -> Name {
  var name = wanted, number = 1
  while is_someone_elses(db, name, id) {
    number += 1
    name = Name.of("{wanted.first_chars(length_before_number)} {number}")
      else panic("that's short enough")
  }

  name
}

fn is_someone_elses(db: State, name: Str, own_id: Str) -> Bool {
  holders(db, name).any(id => id != own_id)
}

// The ids of the enabled players whose names read like this one.
fn holders(db: State, name: Str) -> List<Text> {
  db.players.all_with_key(it => it.reading, reading_of(name)).keys()
}

// ## How a name reads

// Two names have the same reading if they differ only in case, in spacing or in what can't be seen.
pub fn reading_of(name: Str) -> Text {
  var visible = ""
  for c in name.chars {
    if c.is_space() or c == braille_blank {
      visible.push(' ')
    } else if not is_unseen(c) {
      visible.push_char(c)
    }
  }

  unicode.name_key(unicode.words(visible).join(" "))
}

const braille_blank: Char = '\u{2800}'

// Unicode's own list leaves out the controls, and the marks around an annotation.
fn is_unseen(c: Char) -> Bool {
  unicode.is_default_ignorable(c) or unicode.category(c) is :control or c is '\u{fff9}'..='\u{fffb}'
}

// With one of these, "ob" can be shown as "bo".
pub fn forces_direction(name: Str) -> Bool {
  name.contains("\u{202d}") or name.contains("\u{202e}")
}
