// The first screen, which lists the games.
import messages { translate }
import ../../src/account
import ../../src/games
import ./dates { TimeAndPlace, day_name }
import ./schedule_forms { PlanButton }
import ./shell { Shell }

view GamesScreen() at "/" in Shell {
  live listed = await Server.games.list()
  live is_organizer = await Server.account.is_organizer()

  <header>
    <h1>{translate("Games")}</h1>
    if @is_organizer { <PlanButton/> }
  </header>
  if @listed.is_empty() {
    <p class="empty">{translate("No game is planned yet.")}</p>
  }
  <ul class="list">
    for shown in @listed {
      <li>
        <a class="game-day" href="/games/{shown.id}">{day_name(shown.fixture.day)}</a>
        <TimeAndPlace fixture={shown.fixture}/>
      </li>
    }
  </ul>
}
