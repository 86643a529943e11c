// One game, from the first tick to its result.
import icons { Icon }
import messages { translate }
import ../../src/account
import ../../src/friends
import ../../src/games { ShownGame }
import ../../src/players
import ./attendance_views { Tick, WhoIsComing }
import ./dates { TimeAndPlace, day_name }
import ./deal_views { DealButtons }
import ./friend_card { FriendCard }
import ./history { History }
import ./pitch { MySide }
import ./schedule_forms { ManageMenu }
import ./score_card { ScoreCard }
import ./shell { Shell }
import ./shown_game { has_score, is_dealt }
import ./side_views { GuestWarnings, Latecomers, PublishedSides, Strengths }

view GameScreen(id: Text) at "/games/{id}" in Shell {
  live shown = await Server.games.one(id)
  live history = await Server.games.deals(id)
  live is_organizer = await Server.account.is_organizer()
  live me = await Server.players.me()
  live friend = await Server.friends.mine()
  live may_tick = @shown.allowed.has(:tick)

  <title>{day_name(@shown.fixture.day)}</title>
  <Heading shown={@shown}/>
  <div class="game">
    <div class="stack">
      if @may_tick or @shown.my_side is not none {
        <div class="row">
          <Tick shown={@shown} is_large={true}/>
          if @shown.my_side is some(side) { <MySide side={side}/> }
        </div>
      }
      if has_score(@shown) or @shown.allowed.has(:give_score) { <ScoreCard shown={@shown}/> }
      if is_dealt(@shown) {
        <GuestWarnings shown={@shown}/>
        <PublishedSides shown={@shown} my_id={@me.id}/>
        if @is_organizer { <Strengths id={id}/> }
      } else if not @shown.is_called_off {
        <NoSidesYet/>
      }
      <Latecomers shown={@shown}/>
      <History entries={@history}/>
      if @may_tick { <FriendCard me={@me} friend={@friend}/> }
    </div>
    <aside><WhoIsComing shown={@shown}/></aside>
  </div>
}

view Heading(shown: ShownGame) {
  <header>
    <hgroup>
      <h1>{day_name(shown.fixture.day)}</h1>
      <p><TimeAndPlace fixture={shown.fixture}/></p>
    </hgroup>
    <DealButtons shown={shown}/>
    if shown.allowed.any(it => it is :call_off | :put_back_on) { <ManageMenu shown={shown}/> }
  </header>
  if shown.is_called_off {
    <p class="alert danger">{translate("This game has been called off.")}</p>
  }
  if not shown.fixture.note.is_blank() { <p class="note"><bdi>{shown.fixture.note}</bdi></p> }
}

view NoSidesYet() {
  <div class="no-sides grass">
    <Icon name={icons.shuffle}/>
    {translate(
      "The sides aren't out yet. The organizer can deal them once three players are coming."
    )}
  </div>
}
