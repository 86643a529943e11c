// The ways that a score is drawn.
import messages { translate }
import ../../share/football { Outcome, Score }
import ./pitch { side_name }

pub view Scoreboard(score: Score) {
  <p class="scoreboard">
    <span>{side_name(:orange)}</span> " " <Goals score={score}/> " " <span>{side_name(:blue)}</span>
  </p>
}

// Each number is on its side's color, so the two can't be mixed up when the page reads right to
// left.
pub view Goals(score: Score) {
  <span class="goals">
    <b class="orange">{score.orange}</b> " : " <b class="blue">{score.blue}</b>
  </span>
}

pub view OutcomeBadge(outcome: Outcome) {
  match outcome {
    :won => <span class="badge outcome success">{translate("Won")}</span>
    :drawn => <span class="badge outcome">{translate("Drawn")}</span>
    :lost => <span class="badge outcome danger">{translate("Lost")}</span>
  }
}
