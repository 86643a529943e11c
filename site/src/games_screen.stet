// The first screen, which lists the games.
import messages { translate }
import ../../src/games
import ./shell { Shell }

view GamesScreen() at "/" in Shell {
  live listed = await Server.games.list()

  <h1>{translate("Games")}</h1>
  if @listed.is_empty() {
    <p class="empty">{translate("No game is planned yet.")}</p>
  }
  <ul class="list">
    for game in @listed { <li>{game.fixture.place}</li> }
  </ul>
}
