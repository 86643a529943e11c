// One game, from the first tick to its result.
import icons { Icon }
import locale
import messages { translate }
import ../../share/football { Side }
import ../../src/account
import ../../src/friends
import ../../src/games { ShownGame }
import ../../src/players { Person }
import ./attendance_views { Tick, WhoIsComing }
import ./dates { TimeAndPlace, day_name }
import ./deal_views { DealButtons, Strengths, TakeOffDialog }
import ./friend_card { FriendCard }
import ./history { History }
import ./pitch { MySide, Pitch, side_name }
import ./schedule_forms { ManageMenu }
import ./score_card { ScoreCard }
import ./shell { Shell }
import ./wording { say }

view GameScreen(id: Text) at "/games/{id}" in Shell {
  live shown = await Server.games.one(id)
  live history = await Server.games.deals(id)
  live is_organizer = await Server.account.is_organizer()
  live me = await Server.players.me()
  live friend = await Server.friends.mine()
  live may_tick = @shown.allowed.has(:tick)

  <title>{day_name(@shown.fixture.day)}</title>
  <Heading shown={@shown}/>
  <div class="game">
    <div class="stack">
      if @may_tick or @shown.my_side is not none {
        <div class="row">
          <Tick shown={@shown} is_large={true}/>
          if @shown.my_side is some(side) { <MySide side={side}/> }
        </div>
      }
      if has_score(@shown) or @shown.allowed.has(:give_score) { <ScoreCard shown={@shown}/> }
      <PublishedSides shown={@shown} my_id={@me.id} is_organizer={@is_organizer}/>
      <History entries={@history}/>
      if @may_tick { <FriendCard me={@me} friend={@friend}/> }
    </div>
    <aside><WhoIsComing shown={@shown}/></aside>
  </div>
}

fn has_score(shown: ShownGame) -> Bool {
  shown.report is not none or shown.scoresheet.agreed is not none
}

view Heading(shown: ShownGame) {
  <header>
    <hgroup>
      <h1>{day_name(shown.fixture.day)}</h1>
      <p><TimeAndPlace fixture={shown.fixture}/></p>
    </hgroup>
    <DealButtons shown={shown}/>
    if shown.allowed.any(it => it is :call_off | :put_back_on) { <ManageMenu shown={shown}/> }
  </header>
  if shown.is_called_off {
    <p class="alert danger">{translate("This game has been called off.")}</p>
  }
  if not shown.fixture.note.is_blank() { <p class="note"><bdi>{shown.fixture.note}</bdi></p> }
}

view PublishedSides(shown: ShownGame, my_id: Str, is_organizer: Bool) {
  var no_show: Person? = none
  live latecomers = locale.list(shown.latecomers.map(it => it.name))

  if not shown.orange.is_empty() {
    for side in Side.all key side {
      team = if side is :orange { shown.orange } else { shown.blue }
      if team.all(it => it.is_guest) {
        <p class="alert warning only-guests">{say(:nobody_to_confirm(side_name(side)))}</p>
      }
    }
    <Pitch shown={shown} my_id={my_id} on.take_off={@no_show = value}/>
    if @no_show is some(person) {
      <TakeOffDialog game_id={shown.id} person={person} on.close={@no_show = none}/>
    }
    if is_organizer { <Strengths id={shown.id}/> }
  } else if not shown.is_called_off {
    <div class="no-sides grass">
      <Icon name={icons.shuffle}/>
      {translate(
        "The sides aren't out yet. The organizer can deal them once three players are coming."
      )}
    </div>
  }
  if shown.latecomers.is_empty() { return }
  if has_score(shown) {
    <p class="alert">{say(:without_side(@latecomers))}</p>
  } else {
    <p class="alert warning">{say(:waiting_for_side(@latecomers))}</p>
  }
}
