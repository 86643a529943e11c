// A list of games, each with its tick or its result.
import messages { translate }
import ../../src/games { ShownGame }
import ./attendance_views { Tick }
import ./dates { TimeAndPlace, day_name }
import ./scoreboard { Goals, OutcomeBadge }

pub view GameList(title: Str, listed: List<ShownGame>) {
  if not listed.is_empty() {
    <section>
      <h2>{title}</h2>
      <ul class="list">
        for shown in listed { <GameRow shown={shown}/> }
      </ul>
    </section>
  }
}

view GameRow(shown: ShownGame) {
  <li>
    <div>
      <a class="game-day" href="/games/{shown.id}">{day_name(shown.fixture.day)}</a>
      <small><TimeAndPlace fixture={shown.fixture}/></small>
    </div>
    if shown.is_called_off {
      <span class="badge danger">{translate("Called off")}</span>
    } else if shown.scoresheet.agreed is some(score) {
      if shown.my_side is some(side) { <OutcomeBadge outcome={score.outcome(side)}/> }
      <Goals score={score}/>
    } else if shown.allowed.has(:tick) {
      <Tick shown={shown}/>
    } else {
      <span class="badge warning">{translate("No result yet")}</span>
    }
  </li>
}
