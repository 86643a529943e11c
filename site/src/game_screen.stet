// One game, from the first tick to its result.
import locale
import messages { translate }
import ../../src/friends
import ../../src/games { ShownGame }
import ../../src/players
import ./attendance_views { Tick, WhoIsComing }
import ./dates { TimeAndPlace, day_name }
import ./deal_views { DealButtons }
import ./friend_card { FriendCard }
import ./pitch { MySide, Pitch }
import ./schedule_forms { ManageMenu }
import ./score_card { ScoreCard }
import ./shell { Shell }
import ./wording { say }

view GameScreen(id: Text) at "/games/{id}" in Shell {
  live shown = await Server.games.one(id)
  live me = await Server.players.me()
  live friend = await Server.friends.mine()
  live fixture = @shown.fixture
  live has_score = @shown.report is not none or @shown.scoresheet.agreed is not none

  <title>{day_name(@fixture.day)}</title>
  <header>
    <hgroup>
      <h1>{day_name(@fixture.day)}</h1>
      <p><TimeAndPlace fixture={@fixture}/></p>
    </hgroup>
    <DealButtons shown={@shown}/>
    if @shown.allowed.any(it => it is :call_off | :put_back_on) { <ManageMenu shown={@shown}/> }
  </header>
  if @shown.is_called_off {
    <p class="alert danger">{translate("This game has been called off.")}</p>
  }
  if not @fixture.note.is_blank() { <p class="note"><bdi>{@fixture.note}</bdi></p> }
  <div class="game">
    <div class="stack">
      if @has_score or @shown.allowed.has(:give_score) { <ScoreCard shown={@shown}/> }
      <PublishedSides shown={@shown} my_id={@me.id}/>
      <WhoIsComing shown={@shown}/>
    </div>
    <aside class="stack">
      if @shown.my_side is some(side) { <MySide side={side}/> }
      <Tick shown={@shown} is_large={true}/>
      if @shown.allowed.has(:tick) { <FriendCard me={@me} friend={@friend}/> }
    </aside>
  </div>
}

view PublishedSides(shown: ShownGame, my_id: Str) {
  if not shown.orange.is_empty() {
    <Pitch orange={shown.orange} blue={shown.blue} coming={shown.coming} my_id={my_id}/>
  } else if not shown.is_called_off {
    <p class="empty">
      {translate(
        "The sides aren't out yet. The organizer can deal them once three players are coming."
      )}
    </p>
  }
  if not shown.latecomers.is_empty() {
    <p class="alert warning">
      {say(:waiting_for_side(locale.list(shown.latecomers.map(it => it.name))))}
    </p>
  }
}
