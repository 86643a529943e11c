// An organizer's controls for guests.
import editing { Draft }
import icons { Icon }
import messages { translate }
import widgets/dialog
import ../../src/guests
import ../../src/player { Profile }
import ./layout { Field }

pub view GuestBadge() { <span class="badge">{translate("Guest")}</span> }

pub view AddGuestButton(game_id: Str) {
  var is_open = false

  <button on.click={@is_open = true}>
    <Icon name={icons.user_plus}/>{translate("Add a guest")}
  </button>
  if @is_open {
    <AddGuestDialog game_id={game_id} on.close={@is_open = false}/>
  }
}

view AddGuestDialog(game_id: Str, on.close) {
  <dialog.Dialog aria-label={translate("New guest")} on.close={on.close()}>
    <form
      on.submit={
        _ = await Server.guests.add(game_id, form)
        await on.close()
      }
    >
      <hgroup>
        <h2>{translate("New guest")}</h2>
        <p>
          {translate("A guest needs no email address, and stays in the group for later weeks.")}
        </p>
      </hgroup>
      <Field label={translate("Their name")} name="name" required autocomplete="off" dir="auto"/>
      <Field
        label={translate("Their languages, if known")}
        name="languages"
        autocomplete="off"
        dir="auto"
      />
      <footer>
        <button class="primary">{translate("Add and tick")}</button>
        <button type="button" on.click={on.close()}>{translate("Cancel")}</button>
      </footer>
    </form>
  </dialog.Dialog>
}

pub view GuestProfileDialog(id: Str, profile: Profile, on.close) {
  var draft = Draft.of(profile)

  <dialog.Dialog aria-label={translate("Change name or languages")} on.close={on.close()}>
    <form
      edits={edit @draft}
      key={id}
      on.submit={
        await Server.guests.change_profile(id, form)
        await on.close()
      }
    >
      <h2>{translate("Change name or languages")}</h2>
      <Field label={translate("Name")} value={edit @draft.name} required dir="auto"/>
      <Field
        label={translate("Their languages, if known")}
        value={edit @draft.languages}
        dir="auto"
      />
      <footer>
        <button class="primary">{translate("Save")}</button>
        <button type="button" on.click={on.close()}>{translate("Cancel")}</button>
      </footer>
    </form>
  </dialog.Dialog>
}
