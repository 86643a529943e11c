// How the two sides agree on a score.
import calls { Seen }
import server/backend { Tx }
import ../share/football { Score, Sides }
import ./access
import ./game { Game, Report }
import ./state { State }

// What a player is looking at when they give a score. If any of it has changed, they look again.
pub data Scoresheet { sides: Sides, reported: Score?, agreed: Score? }

pub fn Scoresheet.new(saved: Game) -> Scoresheet {
  Scoresheet { sides: saved.sides, reported: saved.report?.score, agreed: saved.agreed?.score }
}

// This enters a score, confirms the other side's, disputes it or corrects a result.
export mutation give(edit db: State, edit tx: Tx, id: Text, seen: Seen<Scoresheet>, score: Score) {
  // Anyone on a side who is up to date is heard, from kickoff until the result is final.
  claim if (old db).games.row(id) is some(was)
      and was.sides.has(tx.user_id)
      and is_open_for_scores(was, tx.now)
      and seen.value == Scoresheet(was) {
    succeeds
  }

  // Their score is saved, and it's the result if the other side has given it too.
  claim if succeeds {
    (old db).games.row(id) is some(was)
      and db.games.row(id) is some(now)
      and if was.agreed?.score == score or is_from_other_side(was, tx.user_id, score) {
        now.agreed?.score == score and now.report is none
      } else {
        now.agreed == was.agreed and now.report == Report { score, player_id: tx.user_id }
      }
  }

  var saved = access.game_for(db, tx, id, :give_score)
  check_seen(seen, saved)
  saved.give_score(tx.user_id, score, tx.now)
  db.games.put(id, saved)
}

spec fn is_open_for_scores(saved: Game, now: Moment) -> Bool {
  not saved.is_called_off
    and now >= saved.kickoff
    and if saved.agreed is some(agreed) { now < agreed.final_at }
}

spec fn is_from_other_side(saved: Game, player_id: Str, score: Score) -> Bool {
  saved.report is some(report)
    and report.score == score
    and saved.sides.get(report.player_id) != saved.sides.get(player_id)
}

// Removes a score that hasn't been confirmed.
export mutation withdraw(edit db: State, edit tx: Tx, id: Text, seen: Seen<Scoresheet>) {
  saved = access.game_for(db, tx, id, :withdraw_score)
  check_seen(seen, saved)
  db.games.put(id, Game { ..saved, report: none })
}

fn check_seen(seen: Seen<Scoresheet>, saved: Game) {
  seen.check_unchanged(Scoresheet(saved), "The score or the sides have just changed. Look again.")
}
