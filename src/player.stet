// A player, as they're saved.
import unicode
import server/store
import ./naming { Name }

pub type Languages = Text where it.char_count() <= 100, "Keep the languages to 100 characters."

// What a player tells the others. Their languages help a newcomer to find someone to interpret.
pub data Profile { name: Name, languages: Languages = "" }

// A player is disabled on the People screen, or when their invitation is withdrawn. They keep their
// row, since the games that they played in still name them. A guest has no account.
pub data Player { profile: Profile, is_disabled: Bool = false, is_guest: Bool = false }

pub Player is store.Row { is_disabled as "has_left" }

// The trace that a guest leaves when their games are handed over, for every player to see.
pub data Handover { guest_name: Text, receiver_id: Text, organizer_id: Text, at: Moment }

// These leave out disabled players, whose names are free.
pub data PlayerIndexes {
  // Nothing reads this. It's unique, so the store itself refuses a second "Ann" or "ANN", even from
  // code that forgets to ask naming.stet.
  name: store.Index<Text>,

  // This finds the names that read alike. If it were unique, the server wouldn't start on those
  // that an older release saved.
  reading: store.Index<Text>,
}

pub PlayerIndexes is store.Indexes<Text, Player> {
  fn add_keys(edit self, _id: Text, saved: Player) {
    if saved.is_disabled { return }
    @name.add_unique(unicode.name_key(saved.profile.name))
    @reading.add(naming.reading_of(saved.profile.name))
  }
}

pub data HandoverIndexes { receiver: store.Index<Text> }

pub HandoverIndexes is store.Indexes<Text, Handover> {
  fn add_keys(edit self, _guest_id: Text, saved: Handover) { @receiver.add(saved.receiver_id) }
}
