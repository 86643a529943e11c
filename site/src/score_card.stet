// A game's score, and the controls with which the two sides agree on it.
import calls { Seen }
import icons { Icon }
import locale
import messages { translate }
import ../../share/football { Score, Side }
import ../../src/games { ShownGame, ShownReport }
import ../../src/scores { Scoresheet }
import ./layout { Field }
import ./scoreboard { Scoreboard }
import ./wording { say, side_name }

pub view ScoreCard(shown: ShownGame) {
  live decision = calls.deciding_on(shown.scoresheet)
  live agreed = shown.scoresheet.agreed
  live may_give = shown.allowed.has(:give_score)
  var is_typing = false

  <div class="card stack score-card">
    if @agreed is some(agreed) {
      <h2>{translate("Result")}</h2>
      <Scoreboard score={agreed}/>
      <p class="muted">{say(:confirmed_by(locale.list(shown.agreed_by)))}</p>
    }
    if @may_give and @is_typing {
      <h2>{translate("What was the score?")}</h2>
      <ScoreForm id={shown.id} seen={@decision.seen} on.sent={@is_typing = false}>
        <button type="button" on.click={@is_typing = false}>{translate("Cancel")}</button>
      </ScoreForm>
    } else if shown.report is some(report) {
      <OpenReport
        shown={shown}
        report={report}
        seen={@decision.seen}
        on.dispute={@is_typing = true}
      />
    } else if @may_give and @agreed is none {
      <h2>{translate("What was the score?")}</h2>
      <ScoreForm id={shown.id} seen={@decision.seen}/>
    } else if @may_give {
      <button class="ghost small" on.click={@is_typing = true}>
        {translate("Suggest a correction")}
      </button>
    }
  </div>
}

view OpenReport(shown: ShownGame, report: ShownReport, seen: Seen<Scoresheet>, on.dispute) {
  <h2>
    if shown.scoresheet.agreed is none {
      {translate("Not confirmed yet")}
    } else {
      {translate("Suggested correction")}
    }
  </h2>
  <Scoreboard score={report.score}/>
  <p class="muted">{say(:reported_by(report.player_name))}</p>
  <div class="row">
    if report.is_mine_to_confirm {
      <button class="primary" on.click={await Server.scores.give(shown.id, seen, report.score)}>
        <Icon name={icons.check}/>{translate("Confirm this score")}
      </button>
      if shown.scoresheet.agreed is some(agreed) {
        <button on.click={await Server.scores.give(shown.id, seen, agreed)}>
          {translate("Keep the result")}
        </button>
      }
    }
    if shown.allowed.has(:give_score) {
      <button on.click={on.dispute()}>{translate("Give another score")}</button>
    }
    if shown.allowed.has(:withdraw_score) {
      <button class="ghost" on.click={await Server.scores.withdraw(shown.id, seen)}>
        {translate("Withdraw")}
      </button>
    }
  </div>
}

view ScoreForm(id: Str, seen: Seen<Scoresheet>, children: view(), on.sent) {
  <form
    on.submit={
      await Server.scores.give(id, seen, form)
      on.sent()
    }
  >
    <div class="pair">
      <GoalsField side={:orange} name="orange"/>
      <GoalsField side={:blue} name="blue"/>
    </div>
    <div class="row"><button class="primary">{translate("Send the score")}</button> children()</div>
  </form>
}

view GoalsField(side: Side, ...input) {
  <div class={side.name}>
    <label>{side_name(side)} <input inputmode="numeric" autocomplete="off" required .../></label>
  </div>
}
