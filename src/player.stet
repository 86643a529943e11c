// A player, as they're saved.
import unicode
import server/store

pub type Name = Text
  where not unicode.trim(it).is_empty() and it.char_count() <= 40,
    "Enter a name of up to 40 characters."

pub type Languages = Text where it.char_count() <= 100, "Keep the languages to 100 characters."

// What a player tells the others. Their languages help a newcomer to find someone to interpret.
pub data Profile { name: Name, languages: Languages = "" }

// Someone who has left keeps their row, since the games that they played in still name them.
pub data Player { profile: Profile, has_left: Bool = false }

pub data PlayerIndexes { name: store.Index<Text> }

pub PlayerIndexes is store.Indexes<Text, Player> {
  fn add_keys(edit self, _id: Text, saved: Player) {
    if not saved.has_left { @name.add_unique(unicode.name_key(saved.profile.name)) }
  }
}
