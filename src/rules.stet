// The rules that every change to the saved data has to follow, which NOTES.md gives in words. They
// don't rely on access.stet, so a slip there can't get past them.
import server/saved_state { Tx }
import ./game { Game }
import ./roles { Role }
import ./state { State }

fn is_organizer(tx: Tx) -> Bool { tx.role >= Role.organizer.rank() }

pub fn only_own_profile(before: State, after: State, tx: Tx) -> Bool {
  is_organizer(tx) or after.players.all_changes(before.players, (id, _, _) => id == tx.user_id)
}

pub fn only_organizers_plan(before: State, after: State, tx: Tx) -> Bool {
  is_organizer(tx) or after.games.all_changes(before.games, (_, old_game, new_game) => {
    old_game is some(was) and new_game is some(now) and has_same_plan(was, now)
  })
}

fn has_same_plan(was: Game, now: Game) -> Bool {
  was.fixture == now.fixture
    and was.kickoff == now.kickoff
    and was.is_called_off == now.is_called_off
}

pub fn only_own_tick(before: State, after: State, tx: Tx) -> Bool {
  is_organizer(tx) or after.games.all_changes(before.games, (_, old_game, new_game) => {
    (some(was), some(now)) = (old_game, new_game) else return true
    was.coming.all(id => id == tx.user_id or now.coming.has(id))
      and now.coming.all(id => id == tx.user_id or was.coming.has(id))
  })
}

pub fn only_own_request(before: State, after: State, tx: Tx) -> Bool {
  after.requests.all_changes(before.requests, (player_id, _, _) => player_id == tx.user_id)
}
