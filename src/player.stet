// A player, as they're saved.
import unicode
import server/store

// A name that's entered also has to pass `players.check_name`. That isn't part of this type, since
// names that were saved without it still have to load.
pub type Name = Text
  where not unicode.trim(it).is_empty() and it.char_count() <= 40,
    "Enter a name of up to 40 characters."

pub type Languages = Text where it.char_count() <= 100, "Keep the languages to 100 characters."

// What a player tells the others. Their languages help a newcomer to find someone to interpret.
pub data Profile { name: Name, languages: Languages = "" }

// Someone who has left keeps their row, since the games that they played in still name them. A
// guest has no account.
pub data Player { profile: Profile, has_left: Bool = false, is_guest: Bool = false }

// The trace that a guest leaves when their games are handed over, for every player to see.
pub data Handover { guest_name: Text, receiver_id: Text, organizer_id: Text, at: Moment }

// Two names have the same key if they differ only in case, in spacing or in what can't be seen.
pub fn reading_of(name: Str) -> Text {
  var visible = ""
  for c in name.chars {
    if c.is_space() or c == braille_blank {
      visible.push(' ')
    } else if not is_unseen(c) {
      visible.push_char(c)
    }
  }

  unicode.name_key(unicode.words(visible).join(" "))
}

const braille_blank: Char = '\u{2800}'

// Unicode's own list leaves out the controls, and the marks around an annotation.
fn is_unseen(c: Char) -> Bool {
  unicode.is_default_ignorable(c) or unicode.category(c) is :control or c is '\u{fff9}'..='\u{fffb}'
}

// With one of these, "ob" can be shown as "bo".
pub fn forces_direction(name: Str) -> Bool { name.contains("\u{202d}") or name.contains("\u{202e}") }

// `reading` isn't unique, so that the server still starts if saved names read alike.
pub data PlayerIndexes { name: store.Index<Text>, reading: store.Index<Text> }

pub PlayerIndexes is store.Indexes<Text, Player> {
  fn add_keys(edit self, _id: Text, saved: Player) {
    if saved.has_left { return }
    @name.add_unique(unicode.name_key(saved.profile.name))
    @reading.add(reading_of(saved.profile.name))
  }
}

pub data HandoverIndexes { receiver: store.Index<Text> }

pub HandoverIndexes is store.Indexes<Text, Handover> {
  fn add_keys(edit self, _guest_id: Text, saved: Handover) { @receiver.add(saved.receiver_id) }
}
