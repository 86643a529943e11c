// Ticking who is coming. Nothing here touches a game's sides.
import server/backend { Staff, Tx }
import ./access
import ./game { Game }
import ./players
import ./state { State }

// These take the new value and don't toggle, since the screen may be out of date.
export mutation set_mine(edit db: State, edit tx: Tx, id: Text, is_coming: Bool) {
  claim succeeds
    == ((old db).games.row(id) is some(was)
      and is_open_for_ticks(was, tx.now)
      and (not is_coming or (old db).players.row(tx.user_id)?.is_disabled == false))
  claim if succeeds { only_sets_tick(old db, db, id, tx.user_id, is_coming) }

  var saved = access.game_for(db, tx, id, :tick)
  if is_coming { players.check_enabled(db, tx.user_id) }
  saved.set_coming(tx.user_id, is_coming)
  db.games.put(id, saved)
}

// For someone who turns up without ticking, or who has ticked and isn't there.
export mutation set_for(
  _: Staff,
  edit db: State,
  edit tx: Tx,
  id: Text,
  player_id: Text,
  is_coming: Bool,
) {
  claim if succeeds { only_sets_tick(old db, db, id, player_id, is_coming) }

  var saved = access.game_for(db, tx, id, :tick_others)
  if is_coming { players.check_enabled(db, player_id) }
  saved.set_coming(player_id, is_coming)
  db.games.put(id, saved)
}

pub fn untick_from_future_games(edit db: State, player_id: Str, now: Moment) {
  claim every id: Text {
    is_unticked((old db).games.row(id), db.games.row(id), player_id, now)
  }

  ids = db.games.all().keys()
  for done, id in ids {
    invariant every key: Text {
      (before, after) = ((old db).games.row(key), db.games.row(key))
      if ids[..done].has(key) {
        is_unticked(before, after, player_id, now)
      } else {
        identical(before, after)
      }
    }

    var saved = db.games.get(id) else continue
    if saved.kickoff > now and saved.coming.has(player_id) {
      saved.set_coming(player_id, false)
      db.games.put(id, saved)
    }
  }
}

spec fn is_unticked(before: Game?, after: Game?, player_id: Str, at: Moment) -> Bool {
  (some(was), some(now)) = (before, after) else return before is none and after is none
  differs_only_in_ticks(was, now) and every id: Text {
    now.coming.has(id) == (was.coming.has(id) and (id != player_id or was.kickoff <= at))
  }
}

spec fn differs_only_in_ticks(before: Game?, after: Game?) -> Bool {
  (some(was), some(now)) = (before, after) else return before is none and after is none
  identical(now, Game { ..was, coming: now.coming })
}

spec fn is_open_for_ticks(saved: Game, now: Moment) -> Bool {
  not saved.is_called_off and saved.agreed is none and now < saved.kickoff + 3h
}

spec fn only_sets_tick(
  before: State,
  after: State,
  id: Str,
  player_id: Str,
  is_coming: Bool,
) -> Bool {
  (some(was), some(now)) = (before.games.row(id), after.games.row(id)) else return false
  after.games.differs_only_at(before.games, id)
    and differs_only_in_ticks(was, now)
    and every other: Text {
      now.coming.has(other) == if other == player_id { is_coming } else { was.coming.has(other) }
    }
}
