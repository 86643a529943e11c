// A game, as it's saved.
import time
import server/store
import ../share/football { Score, Sides }

pub type Place = Text
  where not it.is_blank() and it.char_count() <= 100, "Enter a place of up to 100 characters."

pub type Note = Text where it.char_count() <= 500, "Keep the note to 500 characters."

// When and where a game is played, by Leipzig's clocks.
pub data Fixture { day: time.Date, starts: time.TimeOfDay, place: Place, note: Note = "" }

// A score that one player has given, and that the other side has yet to confirm.
pub data Report { score: Score, player_id: Text }

// A game's result.
pub data Agreed { score: Score, reporter_id: Text, confirmer_id: Text, final_at: Moment }

// What an organizer did to the sides: a full deal, adding the latecomers, or taking someone off.
// That player is saved by name alone, so a new name or a handover can't alter the entry.
pub type EntryKind = afresh | latecomers | taken_off(player_name: Text)

// An entry in a game's history, which every player can see.
pub data HistoryEntry { organizer_id: Text, at: Moment, kind: EntryKind }

// This name and the game's "deals" were first saved when every entry was a deal.
pub HistoryEntry is store.Row { organizer_id as "dealer_id" }

pub data Game {
  fixture: Fixture,
  kickoff: Moment,  // This is the fixture's day and time as an instant, to compare with the clock.
  is_called_off: Bool = false,
  coming: Set<Text> = Set(),         // the players' ids
  sides: Sides = Map(),              // This is empty until they're published.
  history: List<HistoryEntry> = [],  // oldest first
  agreed: Agreed? = none,
  report: Report? = none,  // If there's a result too, this is a correction of it.
}

pub Game is store.Row { history as "deals" }

// Nobody records when a game ends, so it's taken to have ended by this long after kickoff.
const longest_game = 3h

const time_to_correct = 24h * 7

pub fn Game.is_over(self, now: Moment) -> Bool {
  @agreed is not none or now >= @kickoff + longest_game
}

pub fn Game.has_score(self) -> Bool { @report is not none or @agreed is not none }

pub fn Game.is_final(self, now: Moment) -> Bool {
  @agreed is some(agreed) and now >= agreed.final_at
}

pub fn Game.set_coming(edit self, player_id: Str, is_coming: Bool) {
  if is_coming { _ = @coming.add(player_id) } else { _ = @coming.swap_remove(player_id) }
}

pub fn Game.involves(self, player_id: Str) -> Bool {
  @sides.has(player_id) or @coming.has(player_id)
}

// The receiver takes the guest's side and their tick.
pub fn Game.hand_over(edit self, guest_id: Str, receiver_id: Str) {
  // A guest never signs in, so no score has their name on it.
  require @report?.player_id != guest_id
  require @agreed?.reporter_id != guest_id and @agreed?.confirmer_id != guest_id
  claim if guest_id != receiver_id { @is_handed_over_from(old self, guest_id, receiver_id) }

  if @sides.swap_remove(guest_id) is some(side) { @sides[receiver_id] = side }
  if @coming.swap_remove(guest_id) { @set_coming(receiver_id, true) }
}

pub spec fn Game.is_handed_over_from(self, was: Game, guest_id: Str, receiver_id: Str) -> Bool {
  identical(self, Game { ..was, sides: @sides, coming: @coming })
    and (if was.sides.has(guest_id) {
      was.report?.player_id != guest_id
        and was.agreed?.reporter_id != guest_id
        and was.agreed?.confirmer_id != guest_id
    })
    and every id: Text {
      if id == guest_id {
        not @involves(id)
      } else {
        is_receiver = id == receiver_id
        @sides.get(id)
            == was.sides.get(if is_receiver and was.sides.has(guest_id) { guest_id } else { id })
          and @coming.has(id) == (was.coming.has(id) or (is_receiver and was.coming.has(guest_id)))
      }
    }
}

// Those who have ticked since the sides were published, for a game that's on.
pub fn Game.latecomers(self) -> List<Text> {
  if @is_called_off or @sides.is_empty() { return [] }
  @coming.keys().filter(id => not @sides.has(id))
}

pub fn Game.give_score(edit self, player_id: Str, score: Score, now: Moment) {
  // One side alone can never make a result, or change one.
  claim if @agreed != old @agreed {
    old @report is some(report)
      and report.score == score
      and @sides.get(report.player_id) != @sides.get(player_id)
  }

  // If both sides give the same score, it does count.
  claim if old @report is some(report)
      and report.score == score
      and @sides.get(report.player_id) != @sides.get(player_id) {
    @agreed?.score == score and @report is none
  }

  earlier = @report.take()
  if @agreed?.score == score { return }  // They've turned down a correction.

  if earlier is some(report)
      and report.score == score
      and @are_opponents(report.player_id, player_id) {
    final_at = @agreed?.final_at else (now + time_to_correct)
    @agreed = Agreed { score, reporter_id: report.player_id, confirmer_id: player_id, final_at }
  } else {
    @report = Report { score, player_id }
  }
}

// Whether it's the turn of this player's side to give a score.
pub fn Game.awaits_score_from(self, player_id: Str, now: Moment) -> Bool {
  if @is_called_off or now < @kickoff or @is_final(now) { return false }
  if not @sides.has(player_id) { return false }
  report = @report else return @agreed is none
  @are_opponents(report.player_id, player_id)
}

fn Game.are_opponents(self, first: Str, second: Str) -> Bool {
  @sides.get(first) != @sides.get(second)
}
