// Where an organizer hands a guest's games to another player, and what that player's page then
// says.
import calls
import locale
import messages { translate }
import widgets/dialog
import widgets/toasts
import ../../src/handovers { GuestGame, Proposal, ShownHandover }
import ../../src/players { Person }
import ./dates { leipzig_time }
import ./person_picker { PersonPicker }
import ./scoreboard { Goals }
import ./wording { say, side_name }

pub view HandoverDialog(guest: Person, on.close) {
  var receiver: Person? = none

  <dialog.Dialog
    class="handover"
    aria-label={translate("Hand over their games")}
    on.close={on.close()}
  >
    if @receiver is some(chosen) {
      <Review guest_id={guest.id} receiver_id={chosen.id} on.close={on.close()}/>
    } else {
      <div class="stack">
        <h2>{say(:who_gets_games_of(guest.name))}</h2>
        <p>{translate("Use this when a guest has joined, or was written down twice.")}</p>
        <PersonPicker
          label={translate("Choose a player")}
          except={[guest]}
          on.pick={@receiver = value}
        />
        <footer class="row"><button on.click={on.close()}>{translate("Cancel")}</button></footer>
      </div>
    }
  </dialog.Dialog>
}

view Review(guest_id: Str, receiver_id: Str, on.close) {
  live proposal = Server.handovers.proposal(guest_id, receiver_id)

  if @proposal.failure is some(refusal) {
    <Refusal message={refusal.message} on.close={on.close()}/>
  } else if @proposal?.shared_day is some(day) {
    <Refusal message={say(:both_have_a_side(locale.date(day)))} on.close={on.close()}/>
  } else if @proposal is some(proposal) {
    <Confirmation
      guest_id={guest_id}
      receiver_id={receiver_id}
      proposal={proposal}
      on.close={on.close()}
    />
  }
}

view Refusal(message: Str, on.close) {
  <div class="stack">
    <h2>{translate("Hand over their games")}</h2>
    <p class="alert danger" role="alert">{message}</p>
    <footer class="row">
      <button autofocus on.click={on.close()}>{translate("Cancel")}</button>
    </footer>
  </div>
}

view Confirmation(guest_id: Str, receiver_id: Str, proposal: Proposal, on.close) {
  live decision = calls.deciding_on(proposal)

  <form
    on.submit={
      await Server.handovers.confirm(guest_id, receiver_id, @decision.seen)
      toasts.show(
        translate("The games have been handed over. Friends must name each other again."),
        kind: :success,
      )
      await on.close()
    }
  >
    <h2>{say(:hand_over(proposal.guest_name, proposal.receiver_name))}</h2>
    if proposal.games.is_empty() {
      <p class="empty">{translate("This guest has no games.")}</p>
    }
    <ul class="list">
      for game in proposal.games { <GameRow game={game}/> }
    </ul>
    <p>
      {translate(
        "The guest will be removed, with any friend request of theirs or for them. Friends must name each other again."
      )}
    </p>
    <p class="alert warning">{translate("This can't be undone.")}</p>
    <footer>
      <button class="danger">{translate("Hand over")}</button>
      <button type="button" autofocus on.click={on.close()}>{translate("Cancel")}</button>
    </footer>
  </form>
}

view GameRow(game: GuestGame) {
  <li>
    <div>
      {locale.date(game.day)}
      <small>
        if game.side is some(side) {
          {side_name(side)}
        } else {
          {translate("Ticked, with no side")}
        }
      </small>
    </div>
    if game.score is some(score) { <Goals score={score}/> }
  </li>
}

pub view HandoverList(handovers: List<ShownHandover>) {
  if handovers.is_empty() { return }
  <section class="handovers">
    <h2>{translate("Games from guests")}</h2>
    <ol class="list">
      for i, line in handovers key i {
        <li>
          <div>
            {say(:handed_over_by(line.organizer.name, line.guest_name))}
            <small>{leipzig_time(line.at)}</small>
          </div>
        </li>
      }
    </ol>
  </section>
}
