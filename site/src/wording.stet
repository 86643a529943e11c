import messages { translate }
import ../../share/football { Side }

// The messages that have values in them. A plain sentence is written where it's shown, and passed
// to `translate`.
pub table Say                             | text: Literal? {
  coming_count(count: Int)                | `{count, plural, =0 {Nobody has ticked yet} one {# player is coming} other {# players are coming}}`
  coming_on(day: Text)                    | `I''m coming on {day}`
  untick(name: Text)                      | `Untick {name}`
  player_count(count: Int)                | `{count, plural, one {# player} other {# players}}`
  your_side(side: Text)                   | `Your side: {side}`
  waiting_for_side(names: Text)           | `Waiting for the organizer to give them a side: {names}`
  full_deal_by(name: Text)                | `Full deal by {name}`
  latecomers_added_by(name: Text)         | `Latecomers added by {name}`
  take_off(name: Text)                    | `Take off {name}`
  ask_to_take_off(name: Text)             | `Take {name} off their side?`
  taken_off_by(name: Text, player: Text)  | `{name} took {player} off`
  confirmed_by(names: Text)               | `Confirmed by {names}.`
  reported_by(name: Text)                 | `{name} gave this score. It counts once a player from the other side confirms it.`
  score_needed(day: Text)                 | `{day}: your side still has to confirm the score.`
  nobody_to_confirm(side: Text)           | `{side} has only guests, so it has nobody to confirm the score. The score waits.`
  season(years: Text)                     | `Season {years}`
  strength(points: Text)                  | `{points} points per game in all`
  without_side(names: Text)               | `Not on a side, so they get no result: {names}`
  ticked_count(count: Int)                | `{count, plural, one {# player ticked} other {# players ticked}}`
  manage(name: Text)                      | `Manage {name}`
  give_role(role: Text)                   | `Change role to {role}`
  friend_for(name: Text)                  | `A friend beside {name}`
  friend_has_left(name: Text)             | `You named {name}, who has left the group. If they''ve been added again, name them again.`
  who_gets_games_of(name: Text)           | `Who gets the games of the guest {name}?`
  hand_over(guest: Text, receiver: Text)  | `Hand the games of the guest {guest} to {receiver}?`
  both_have_a_side(day: Text)             | `Both have a side in the game on {day}, so the games can''t be handed over.`
  handed_over_by(name: Text, guest: Text) | `{name} handed over the games of the guest {guest}`
  day(weekday: Text, date: Text)          | `{weekday}, {date}`
}

pub Say is translated

pub fn side_name(side: Side) -> Text {
  match side {
    :orange => translate("Orange")
    :blue => translate("Blue")
  }
}
