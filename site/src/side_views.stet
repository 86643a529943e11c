// What a game's page shows of its sides once they're dealt, and of those who are waiting for one.
import locale
import messages { translate }
import widgets/dialog
import ../../share/football { Side }
import ../../src/games { ShownGame }
import ../../src/players { Person }
import ../../src/sides
import ./pitch { Pitch }
import ./shown_game { has_score, team_of }
import ./wording { say, side_name }

pub view GuestWarnings(shown: ShownGame) {
  for side in Side.all key side {
    if team_of(shown, side).all(it => it.is_guest) {
      <p class="alert warning only-guests">{say(:nobody_to_confirm(side_name(side)))}</p>
    }
  }
}

// The pitch, from which an organizer can take a no-show off.
pub view PublishedSides(shown: ShownGame, my_id: Str) {
  var no_show: Person? = none

  <Pitch shown={shown} my_id={my_id} on.take_off={@no_show = value}/>
  if @no_show is some(person) {
    <TakeOffDialog game_id={shown.id} person={person} on.close={@no_show = none}/>
  }
}

// This isn't a `dialog.confirm`, which would close without saying why if the player ticked again.
view TakeOffDialog(game_id: Str, person: Person, on.close) {
  live question = say(:ask_to_take_off(person.name))

  <dialog.Dialog aria-label={@question} on.close={on.close()}>
    <form
      on.submit={
        await Server.sides.take_off(game_id, person.id)
        await on.close()
      }
    >
      <h2>{@question}</h2>
      <p>
        {translate(
          "Nobody else will move. This player will earn nothing from the game, and everyone will see that you took them off."
        )}
      </p>
      <footer>
        <button class="danger">{translate("Take them off")}</button>
        <button type="button" autofocus on.click={on.close()}>{translate("Cancel")}</button>
      </footer>
    </form>
  </dialog.Dialog>
}

pub view Strengths(id: Str) {
  live strengths = Server.sides.strengths(id)

  if @strengths is some(strengths) {
    <div class="pair strengths">
      <Strength side={:orange} hundredths={strengths.orange}/>
      <Strength side={:blue} hundredths={strengths.blue}/>
    </div>
  }
}

// It names its side, since on a phone the halves of the pitch aren't side by side.
view Strength(side: Side, hundredths: Int) {
  <div>
    <small class="muted">{side_name(side)}</small>
    <p>{say(:strength(locale.number(F64(hundredths) / 100.0, decimals: 2)))}</p>
  </div>
}

pub view Latecomers(shown: ShownGame) {
  live names = locale.list(shown.latecomers.map(it => it.name))

  if shown.latecomers.is_empty() { return }
  if has_score(shown) {
    <p class="alert">{say(:without_side(@names))}</p>
  } else {
    <p class="alert warning">{say(:waiting_for_side(@names))}</p>
  }
}
