// One game, from the first tick to its result.
import messages { translate }
import ../../src/friends
import ../../src/games
import ../../src/players
import ./attendance_views { Tick, WhoIsComing }
import ./dates { TimeAndPlace, day_name }
import ./friend_card { FriendCard }
import ./schedule_forms { ManageMenu }
import ./shell { Shell }

view GameScreen(id: Text) at "/games/{id}" in Shell {
  live shown = await Server.games.one(id)
  live me = await Server.players.me()
  live friend = await Server.friends.mine()
  live fixture = @shown.fixture

  <title>{day_name(@fixture.day)}</title>
  <header>
    <hgroup>
      <h1>{day_name(@fixture.day)}</h1>
      <p><TimeAndPlace fixture={@fixture}/></p>
    </hgroup>
    if @shown.allowed.any(it => it is :call_off | :put_back_on) { <ManageMenu shown={@shown}/> }
  </header>
  if @shown.is_called_off {
    <p class="alert danger">{translate("This game has been called off.")}</p>
  }
  if not @fixture.note.is_blank() { <p class="note"><bdi>{@fixture.note}</bdi></p> }
  <div class="game">
    <div class="stack"><WhoIsComing shown={@shown}/></div>
    <aside class="stack">
      <Tick shown={@shown} is_large={true}/>
      if @shown.allowed.has(:tick) { <FriendCard me={@me} friend={@friend}/> }
    </aside>
  </div>
}
