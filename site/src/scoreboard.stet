// The ways that a score is drawn.
import messages { translate }
import ../../share/football { Outcome, Score }
import ./wording { side_name }

pub view Scoreboard(score: Score) {
  <p class="scoreboard">
    <span>{side_name(:orange)}</span> " " <Goals score={score}/> " " <span>{side_name(:blue)}</span>
  </p>
}

// Each number is on its side's color, so the two can't be mixed up when the page reads right to
// left.
pub view Goals(score: Score) {
  <span class="goals">
    <b class="orange">{score.orange}</b> " : " <b class="blue">{score.blue}</b>
  </span>
}

pub view OutcomeBadge(outcome: Outcome) {
  <span class="badge outcome" class.success={outcome is :won} class.danger={outcome is :lost}>
    {outcome_name(outcome)}
  </span>
}

// A run of results, as bars that are tall for a win and short for a loss.
pub view Form(outcomes: List<Outcome>) {
  <span class="form">
    for i, outcome in outcomes key i {
      <span class={outcome.name}><span class="sr-only">"{outcome_name(outcome)} "</span></span>
    }
  </span>
}

fn outcome_name(outcome: Outcome) -> Text {
  match outcome {
    :won => translate("Won")
    :drawn => translate("Drawn")
    :lost => translate("Lost")
  }
}
