// One game in a list.
import messages { translate }
import ../../src/games { ShownGame }
import ./attendance_views { Tick }
import ./dates { TimeAndPlace, day_name }

pub view GameRow(shown: ShownGame) {
  <li>
    <div>
      <a class="game-day" href="/games/{shown.id}">{day_name(shown.fixture.day)}</a>
      <small><TimeAndPlace fixture={shown.fixture}/></small>
    </div>
    if shown.is_called_off {
      <span class="badge danger">{translate("Called off")}</span>
    } else {
      <Tick shown={shown}/>
    }
  </li>
}
