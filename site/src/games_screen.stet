// The first screen: the next game, and the weeks around it.
import icons { Icon }
import messages { translate }
import ../../src/account
import ../../src/friends
import ../../src/games { ShownGame }
import ../../src/players
import ../../src/standings
import ./attendance_views { Tick }
import ./dates { TimeAndPlace, day_name }
import ./friend_card { FriendCard }
import ./game_list { GameList }
import ./pitch { MySide }
import ./player_screen { Figures }
import ./schedule_forms { PlanButton }
import ./shell { Shell }
import ./wording { say }

view GamesScreen() at "/" in Shell {
  live overview = await Server.games.overview()
  live is_organizer = await Server.account.is_organizer()
  live me = await Server.players.me()
  live friend = await Server.friends.mine()
  live this_season = await Server.standings.for_season(none)
  live next = @overview.upcoming.first_where(it => not it.is_called_off)
  live others = @overview.upcoming.filter(it => it.id != @next?.id)

  <header>
    <h1>{translate("Games")}</h1>
    if @is_organizer { <PlanButton/> }
  </header>
  for shown in @overview.needing_my_score {
    <p class="alert warning score-needed">
      <a href="/games/{shown.id}">{say(:score_needed(day_name(shown.fixture.day)))}</a>
    </p>
  }
  <div class="next-game">
    if @next is some(next) {
      <NextGame key={next.id} shown={next}/>
    } else {
      <div class="hero grass"><h2>{translate("No game is planned yet.")}</h2></div>
    }
    <FriendCard me={@me} friend={@friend}/>
  </div>
  if @this_season.rows.first_where(row => row.id == @me.id) is some(mine) {
    <section>
      <h2>{translate("Your season")}</h2>
      <Figures standing={mine}/>
    </section>
  }
  <div class="columns">
    <GameList title={translate("Other weeks")} listed={@others}/>
    <GameList title={translate("Recent games")} listed={@overview.recent}/>
  </div>
}

view NextGame(shown: ShownGame) {
  <div class="hero grass">
    <p class="eyebrow">{translate("Next game")}</p>
    <h2 class="game-day"><a href="/games/{shown.id}">{day_name(shown.fixture.day)}</a></h2>
    <p class="where"><TimeAndPlace fixture={shown.fixture}/></p>
    if not shown.fixture.note.is_blank() { <p class="note"><bdi>{shown.fixture.note}</bdi></p> }
    <div class="row">
      <Tick shown={shown} is_large={true}/>
      if shown.my_side is some(side) { <MySide side={side}/> }
      <a href="/games/{shown.id}">
        <Icon name={icons.users}/>{say(:coming_count(shown.coming.size))}
      </a>
    </div>
  </div>
}
