// A game, as it's saved.
import time
import ../share/football { Sides }

pub type Place = Text
  where not it.is_blank() and it.char_count() <= 100, "Enter a place of up to 100 characters."

pub type Note = Text where it.char_count() <= 500, "Keep the note to 500 characters."

// When and where a game is played, by Leipzig's clocks.
pub data Fixture { day: time.Date, starts: time.TimeOfDay, place: Place, note: Note = "" }

pub data Game {
  fixture: Fixture,
  kickoff: Moment,  // This is the fixture's day and time as an instant, to compare with the clock.
  is_called_off: Bool = false,
  coming: Set<Text> = Set(),  // the players' ids
  sides: Sides = Map(),       // This is empty until they're published.
}

// Nobody records when a game ends, so it's taken to have ended by this long after kickoff.
const longest_game = 3h

pub fn Game.is_over(self, now: Moment) -> Bool { now >= @kickoff + longest_game }

pub fn Game.set_coming(edit self, player_id: Str, is_coming: Bool) {
  if is_coming { _ = @coming.add(player_id) } else { _ = @coming.swap_remove(player_id) }
}

// Those who have ticked since the sides were published.
pub fn Game.latecomers(self) -> List<Text> {
  if @sides.is_empty() { [] } else { @coming.keys().filter(id => not @sides.has(id)) }
}
