// An organizer's controls for guests.
import editing { Draft }
import icons { Icon }
import messages { translate }
import widgets/dialog
import widgets/toasts
import ../../src/friends
import ../../src/guests
import ../../src/player { Profile }
import ../../src/players { Person }
import ./layout { Field }
import ./person_picker { PersonPicker }
import ./wording { say }

pub view GuestBadge() { <span class="badge">{translate("Guest")}</span> }

pub view AddGuestButton(game_id: Str) {
  var is_open = false

  <button on.click={@is_open = true}>
    <Icon name={icons.user_plus}/>{translate("Add a guest")}
  </button>
  if @is_open {
    <AddGuestDialog game_id={game_id} on.close={@is_open = false}/>
  }
}

view AddGuestDialog(game_id: Str, on.close) {
  <dialog.Dialog aria-label={translate("New guest")} on.close={on.close()}>
    <form
      on.submit={
        _ = await Server.guests.add(game_id, form)
        await on.close()
      }
    >
      <hgroup>
        <h2>{translate("New guest")}</h2>
        <p>
          {translate("A guest needs no email address, and stays in the group for later weeks.")}
        </p>
      </hgroup>
      <Field label={translate("Their name")} name="name" required autocomplete="off" dir="auto"/>
      <Field
        label={translate("Their languages, if known")}
        name="languages"
        autocomplete="off"
        dir="auto"
      />
      <footer>
        <button class="primary">{translate("Add and tick")}</button>
        <button type="button" on.click={on.close()}>{translate("Cancel")}</button>
      </footer>
    </form>
  </dialog.Dialog>
}

pub view GuestProfileDialog(id: Str, profile: Profile, on.close) {
  var draft = Draft.of(profile)

  <dialog.Dialog aria-label={translate("Change name or languages")} on.close={on.close()}>
    <form
      edits={edit @draft}
      key={id}
      on.submit={
        await Server.guests.change_profile(id, form)
        await on.close()
      }
    >
      <h2>{translate("Change name or languages")}</h2>
      <Field label={translate("Name")} value={edit @draft.name} required dir="auto"/>
      <Field
        label={translate("Their languages, if known")}
        value={edit @draft.languages}
        dir="auto"
      />
      <footer>
        <button class="primary">{translate("Save")}</button>
        <button type="button" on.click={on.close()}>{translate("Cancel")}</button>
      </footer>
    </form>
  </dialog.Dialog>
}

// This is the same whether or not the guest has a request, which the page is never told.
pub view GuestFriendDialog(guest: Person, on.close) {
  var friend: Person? = none

  fn save(friend_id: Text?) {
    await Server.friends.set_for_guest(guest.id, friend_id)
    toasts.show(translate("Saved. It won't be shown again."), kind: :success)
    await on.close()
  }

  <dialog.Dialog aria-label={say(:friend_for(guest.name))} on.close={on.close()}>
    <div class="stack">
      <h2>{say(:friend_for(guest.name))}</h2>
      <p>
        {translate(
          "This replaces any earlier request. It only counts if the friend names the guest too."
        )}
      </p>
      if @friend is some(chosen) {
        <div class="row">
          <strong><bdi>{chosen.name}</bdi></strong>
          <button class="ghost small end" on.click={@friend = none}>
            {translate("Choose someone else")}
          </button>
        </div>
      } else {
        <PersonPicker
          label={translate("Name a friend")}
          except={[guest]}
          on.pick={@friend = value}
        />
      }
      <p class="hint">
        <Icon name={icons.lock}/>
        {translate("Nobody is shown a guest's request, or whether there is one. Not even you.")}
      </p>
      <footer class="row">
        <button class="primary" disabled={@friend is none} on.click={await save(@friend?.id)}>
          {translate("Save")}
        </button>
        <button on.click={await save(none)}>{translate("Clear any request")}</button>
        <button on.click={on.close()}>{translate("Cancel")}</button>
      </footer>
    </div>
  </dialog.Dialog>
}
