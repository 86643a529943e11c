// A game, as it's saved.

pub type Place = Text
  where not it.is_blank() and it.char_count() <= 100, "Enter a place of up to 100 characters."

pub type Note = Text where it.char_count() <= 500, "Keep the note to 500 characters."

// When and where a game is played.
pub data Fixture { kickoff: Moment, place: Place, note: Note = "" }

pub data Game { fixture: Fixture }
