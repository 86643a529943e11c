// How the two sides agree on a score.
import calls { Seen }
import server/backend { Tx }
import ../share/football { Score, Sides }
import ./access
import ./game { Game }
import ./state { State }

// What a player is looking at when they give a score. If any of it has changed, they look again.
pub data Scoresheet { sides: Sides, reported: Score?, agreed: Score? }

pub fn Scoresheet.new(saved: Game) -> Scoresheet {
  Scoresheet { sides: saved.sides, reported: saved.report?.score, agreed: saved.agreed?.score }
}

// This enters a score, confirms the other side's, disputes it or corrects a result.
export mutation give(edit db: State, edit tx: Tx, id: Text, seen: Seen<Scoresheet>, score: Score) {
  var saved = access.game_for(db, tx, id, :give_score)
  check_seen(seen, saved)
  saved.give_score(tx.user_id, score, tx.now)
  db.games.put(id, saved)
}

// Removes a score that hasn't been confirmed.
export mutation withdraw(edit db: State, edit tx: Tx, id: Text, seen: Seen<Scoresheet>) {
  saved = access.game_for(db, tx, id, :withdraw_score)
  check_seen(seen, saved)
  db.games.put(id, Game { ..saved, report: none })
}

fn check_seen(seen: Seen<Scoresheet>, saved: Game) {
  seen.check_unchanged(Scoresheet(saved), "The score or the sides have just changed. Look again.")
}
