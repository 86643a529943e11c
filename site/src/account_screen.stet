// A player's own profile and password.
import editing { Draft }
import messages { translate }
import widgets/toasts
import ../../src/account
import ../../src/player { Profile }
import ../../src/players
import ./layout { Field }
import ./shell { Shell }

view AccountScreen() at "/account" in Shell {
  live profile = await Server.players.my_profile()

  <title>{translate("Your account")}</title>
  <h1>{translate("Your account")}</h1>
  <div class="columns">
    <ProfileForm profile={@profile}/>
    <PasswordForm/>
  </div>
}

view ProfileForm(profile: Profile) {
  var draft = Draft.of(profile)

  <form
    class="card"
    edits={edit @draft}
    key={1}
    on.submit={
      await Server.players.change_profile(form)
      toasts.show(translate("Your profile has been saved."), kind: :success)
    }
  >
    <h2>{translate("What other players see")}</h2>
    <Field label={translate("Name")} value={edit @draft.name} required dir="auto"/>
    <Field label={translate("Languages you speak")} value={edit @draft.languages} dir="auto"/>
    <footer><button class="primary">{translate("Save")}</button></footer>
  </form>
}

view PasswordForm() {
  <form
    class="card"
    on.submit={
      await Server.account.change_password(form)
      form.reset()
      toasts.show(translate("Your password has been changed."), kind: :success)
    }
  >
    <h2>{translate("Password")}</h2>
    <Field
      label={translate("Current password")}
      name="old_password"
      type="password"
      required
      autocomplete="current-password"
    />
    <Field
      label={translate("New password")}
      name="new_password"
      type="password"
      required
      autocomplete="new-password"
    />
    <footer><button>{translate("Change password")}</button></footer>
  </form>
}
