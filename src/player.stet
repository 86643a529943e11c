// A player, as they're saved.
import unicode
import server/store

pub type Name = Text
  where not unicode.trim(it).is_empty() and it.char_count() <= 40,
    "Enter a name of up to 40 characters."

pub type Languages = Text where it.char_count() <= 100, "Keep the languages to 100 characters."

// What a player tells the others. Their languages help a newcomer to find someone to interpret.
pub data Profile { name: Name, languages: Languages = "" }

// Someone who has left keeps their row, since the games that they played in still name them. A
// guest has no account.
pub data Player { profile: Profile, has_left: Bool = false, is_guest: Bool = false }

// The trace that a guest leaves when their games are handed over, for every player to see.
pub data Handover { guest_name: Text, receiver_id: Text, organizer_id: Text, at: Moment }

// Two names have the same key if they differ only in case, in spacing or in what can't be seen.
pub fn reading_of(name: Str) -> Text {
  var visible = ""
  for c in name.chars {
    if not unicode.is_default_ignorable(c) { visible.push_char(c) }
  }

  unicode.name_key(unicode.words(visible).join(" "))
}

// With one of these, "ob" can be shown as "bo".
pub fn forces_direction(name: Str) -> Bool { name.contains("\u{202d}") or name.contains("\u{202e}") }

// `reading` isn't unique, so that the server still starts if saved names read alike.
pub data PlayerIndexes { name: store.Index<Text>, reading: store.Index<Text> }

pub PlayerIndexes is store.Indexes<Text, Player> {
  fn add_keys(edit self, _id: Text, saved: Player) {
    if saved.has_left { return }
    @name.add_unique(unicode.name_key(saved.profile.name))
    @reading.add(reading_of(saved.profile.name))
  }
}

pub data HandoverIndexes { receiver: store.Index<Text> }

pub HandoverIndexes is store.Indexes<Text, Handover> {
  fn add_keys(edit self, _guest_id: Text, saved: Handover) { @receiver.add(saved.receiver_id) }
}
