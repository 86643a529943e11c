// Who may see and do what. Queries and mutations get their rows from these functions, and don't
// test the user themselves.
import calls { CallError }
import server/backend { Staff, Tx, User }
import ./game { Game }
import ./player { Player }
import ./roles { Role }
import ./state { State }

// Who is asking, and when.
pub data Asker { id: Text, is_organizer: Bool, now: Moment }

pub fn Asker.new(id: Str, rank: Int, now: Moment) -> Asker {
  Asker { id, is_organizer: rank >= Role.organizer.rank(), now }
}

// What can be done to a game.
pub table Action | needs_organizer: Bool {
  tick           | false
  give_score     | false
  withdraw_score | false
  tick_others    | true
  deal           | true
  add_latecomers | true
  take_off       | true
  change         | true
  call_off       | true
  put_back_on    | true
  delete         | true
}

// ## Friend requests

// Nobody is shown a request but their own, whatever their role.
pub fn own_friend(db: State, user: User) -> Text? { db.friend_named_by(user.id) }

// ## Guests

// What an organizer may do for a guest, they may not do for someone with an account or an
// invitation.
pub fn guest(db: State, _staff: Staff, id: Str) -> Player {
  saved = db.players.get(id) else fail calls.not_found("That person isn't in the group.")
  if not saved.is_guest { fail calls.forbidden("That can only be done for a guest.") }
  saved
}

// ## Games

// Every player may see every game. They come with their ids, earliest first.
pub fn all_games(db: State, _user: User) -> List<(Text, Game)> {
  claim is_permutation(result, db.games.entries())

  db.games.all().to_list().sorted_by(((_, saved)) => saved.kickoff)
}

pub fn game_to_show(db: State, _user: User, id: Str) -> Game { find_game(db, id) }

// Returns the game if the caller may do `action` to it. Otherwise the page shows why they may not.
pub fn game_for(db: State, tx: Tx, id: Str, action: Action) -> Game {
  saved = find_game(db, id)
  if refusal(Asker(tx.user_id, tx.role, tx.now), saved, action) is some(reason) { fail reason }
  saved
}

// The page offers just these, so its buttons agree with `game_for`.
pub fn allowed(asker: Asker, saved: Game) -> List<Action> {
  Action.all.filter(action => refusal(asker, saved, action) is none)
}

fn find_game(db: State, id: Str) -> Game {
  db.games.get(id) else fail calls.not_found("That game isn't on the schedule.")
}

// Returns why the asker may not do this now, or none if they may. The first arm that fits wins.
fn refusal(asker: Asker, saved: Game, action: Action) -> CallError? {
  if action.needs_organizer and not asker.is_organizer {
    return calls.forbidden("Only an organizer can do that.")
  }

  if saved.is_called_off and action is not :put_back_on | :delete {
    return calls.invalid("This game has been called off.")
  }

  match action {
    :put_back_on if not saved.is_called_off => calls.invalid("This game is already on.")
    :tick if saved.is_over(asker.now) => calls.invalid("This game is over.")
    :give_score if not saved.sides.has(asker.id) =>
      calls.forbidden("Only a player on one of the sides can give the score.")
    :give_score if asker.now < saved.kickoff => calls.invalid("The game hasn't kicked off yet.")
    :give_score if saved.is_final(asker.now) =>
      calls.invalid("This result is final, since it's over a week old.")
    :withdraw_score if saved.report is none => calls.invalid("No score is waiting to be confirmed.")
    :withdraw_score if saved.report?.player_id != asker.id and not asker.is_organizer =>
      calls.forbidden("Only an organizer can withdraw someone else's score.")
    :deal | :add_latecomers | :take_off | :change | :call_off | :put_back_on | :delete
      if saved.has_score() => calls.invalid("This game has a score, so it can't be changed.")
    :deal if saved.is_over(asker.now) and not saved.sides.is_empty() =>
      calls.invalid("This game is over.")
    :take_off if saved.is_over(asker.now) => calls.invalid("This game is over.")
    // Two players might be mutual friends, and refusing only then would give that away.
    :deal if saved.coming.size < 3 =>
      calls.invalid("It takes at least three players to deal sides.")
    :add_latecomers if saved.latecomers().is_empty() =>
      calls.invalid("Nobody is waiting for a side.")
    :delete if not saved.sides.is_empty() or not saved.history.is_empty() =>
      calls.invalid("A game can't be deleted once its sides are published.")
    else => none
  }
}
