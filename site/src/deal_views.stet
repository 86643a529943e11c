// An organizer's controls for dealing the sides.
import calls
import icons { Icon }
import messages { translate }
import widgets/dialog
import ../../src/games { ShownGame }
import ../../src/sides { DealKind }
import ./shown_game { is_dealt }

pub view DealButtons(shown: ShownGame) {
  var dealing: DealKind? = none
  live is_first = not is_dealt(shown)

  if shown.allowed.has(:add_latecomers) {
    <button class="primary" on.click={@dealing = :latecomers}>
      <Icon name={icons.user_plus}/>{translate("Add latecomers")}
    </button>
  }
  if shown.allowed.has(:deal) {
    <button class.primary={@is_first} on.click={@dealing = :afresh}>
      <Icon name={icons.shuffle}/>
      if @is_first { {translate("Deal the sides")} } else { {translate("Deal again")} }
    </button>
  }
  if @dealing is some(kind) {
    <DealDialog shown={shown} kind={kind} on.close={@dealing = none}/>
  }
}

view DealDialog(shown: ShownGame, kind: DealKind, on.close) {
  live people = if kind is :afresh { shown.coming } else { shown.latecomers }
  live decision = calls.deciding_on(Set.of(@people.map(it => it.id)))

  <dialog.Dialog class="deal" aria-label={translate("Who will be dealt")} on.close={on.close()}>
    <div class="stack">
      <h2>{translate("Who will be dealt")}</h2>
      <p class="muted">
        match kind {
          :afresh => "{translate("They'll get the most even sides that keep friends together.")}"
          :latecomers => "{translate("Everyone who already has a side keeps it.")}"
        }
      </p>
      <ul>
        for person in @people { <li><bdi>{person.name}</bdi></li> }
      </ul>
      <p>{translate("Everyone will see the sides at once, and that you dealt them.")}</p>
      <footer class="row">
        <button
          class="primary"
          on.click={
            await Server.sides.publish(shown.id, kind, @decision.seen)
            await on.close()
          }
        >
          {translate("Deal and publish")}
        </button>
        <button autofocus on.click={on.close()}>{translate("Cancel")}</button>
      </footer>
    </div>
  </dialog.Dialog>
}
