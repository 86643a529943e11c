// An organizer's controls for dealing the sides and taking a no-show off, and what a game's page
// says about those.
import calls
import icons { Icon }
import locale
import messages { translate }
import widgets/dialog
import ../../share/football { Side }
import ../../src/games { ShownGame }
import ../../src/players { Person }
import ../../src/sides { DealKind }
import ./pitch { side_name }
import ./wording { say }

pub view DealButtons(shown: ShownGame) {
  var dealing: DealKind? = none
  live is_first = shown.orange.is_empty()

  if shown.allowed.has(:add_latecomers) {
    <button class="primary" on.click={@dealing = :latecomers}>
      <Icon name={icons.user_plus}/>{translate("Add latecomers")}
    </button>
  }
  if shown.allowed.has(:deal) {
    <button class.primary={@is_first} on.click={@dealing = :afresh}>
      <Icon name={icons.shuffle}/>
      if @is_first { {translate("Deal the sides")} } else { {translate("Deal again")} }
    </button>
  }
  if @dealing is some(kind) {
    <DealDialog shown={shown} kind={kind} on.close={@dealing = none}/>
  }
}

view DealDialog(shown: ShownGame, kind: DealKind, on.close) {
  live people = if kind is :afresh { shown.coming } else { shown.latecomers }
  live decision = calls.deciding_on(Set.of(@people.map(it => it.id)))

  <dialog.Dialog class="deal" aria-label={translate("Who will be dealt")} on.close={on.close()}>
    <div class="stack">
      <h2>{translate("Who will be dealt")}</h2>
      <p class="muted">
        match kind {
          :afresh => "{translate("They'll get the most even sides that keep friends together.")}"
          :latecomers => "{translate("Everyone who already has a side keeps it.")}"
        }
      </p>
      <ul>
        for person in @people { <li><bdi>{person.name}</bdi></li> }
      </ul>
      <p>{translate("Everyone will see the sides at once, and that you dealt them.")}</p>
      <footer class="row">
        <button
          class="primary"
          on.click={
            await Server.sides.publish(shown.id, kind, @decision.seen)
            await on.close()
          }
        >
          {translate("Deal and publish")}
        </button>
        <button autofocus on.click={on.close()}>{translate("Cancel")}</button>
      </footer>
    </div>
  </dialog.Dialog>
}

// This isn't a `dialog.confirm`, which would close without saying why if the player ticked again.
pub view TakeOffDialog(game_id: Str, person: Person, on.close) {
  live question = say(:ask_to_take_off(person.name))

  <dialog.Dialog aria-label={@question} on.close={on.close()}>
    <form
      on.submit={
        await Server.sides.take_off(game_id, person.id)
        await on.close()
      }
    >
      <h2>{@question}</h2>
      <p>
        {translate(
          "Nobody else will move. This player will earn nothing from the game, and everyone will see that you took them off."
        )}
      </p>
      <footer>
        <button class="danger">{translate("Take them off")}</button>
        <button type="button" autofocus on.click={on.close()}>{translate("Cancel")}</button>
      </footer>
    </form>
  </dialog.Dialog>
}

pub view Strengths(id: Str) {
  live strengths = Server.sides.strengths(id)

  if @strengths is some(strengths) {
    <div class="pair strengths">
      <Strength side={:orange} hundredths={strengths.orange}/>
      <Strength side={:blue} hundredths={strengths.blue}/>
    </div>
  }
}

// It names its side, since on a phone the halves of the pitch aren't side by side.
view Strength(side: Side, hundredths: Int) {
  <div>
    <small class="muted">{side_name(side)}</small>
    <p>{say(:strength(locale.number(F64(hundredths) / 100.0, decimals: 2)))}</p>
  </div>
}
