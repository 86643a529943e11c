// An organizer's controls for planning games and changing them.
import calls
import editing { Draft }
import icons { Icon }
import messages { translate }
import router
import widgets/dialog
import widgets/menus
import ../../src/game { Fixture }
import ../../src/games { ShownGame }
import ../../src/schedule { Series }
import ./layout { Field }

pub view PlanButton() {
  var is_open = false

  <button on.click={@is_open = true}><Icon name={icons.plus}/>{translate("Plan games")}</button>
  if @is_open { <PlanDialog on.close={@is_open = false}/> }
}

view PlanDialog(on.close) {
  var draft = Draft<Series>.blank()

  <dialog.Dialog aria-label={translate("Plan games")} on.close={on.close()}>
    <form
      edits={edit @draft}
      key={1}
      on.submit={
        _ = await Server.schedule.add(form)
        on.close()
      }
    >
      <h2>{translate("Plan games")}</h2>
      <FixtureFields fixture={edit @draft.first}/>
      <Field label={translate("Number of weeks")} type="number" value={edit @draft.weeks} required/>
      <footer>
        <button class="primary">{translate("Add to the schedule")}</button>
        <button type="button" on.click={on.close()}>{translate("Cancel")}</button>
      </footer>
    </form>
  </dialog.Dialog>
}

pub view ManageMenu(shown: ShownGame) {
  live decision = calls.deciding_on(shown.fixture)
  var is_changing = false

  action delete() {
    skip if running

    is_sure = await dialog.confirm(
      translate("Delete this game?"),
      detail: translate(
        "Its ticks will be lost. To tell people that it's off, call it off instead."
      ),
      accept: translate("Delete"),
      is_destructive: true,
    )
    if not is_sure { return }
    await Server.schedule.delete(shown.id, @decision.seen)
    router.replace("/")
  }

  <menus.Menu>
    view label() {
      <Icon name={icons.settings_2}/> {translate("Manage game")}
    }
    if shown.allowed.has(:change) {
      <menus.MenuItem on.click={@is_changing = true}>
        {translate("Change time or place")}
      </menus.MenuItem>
    }
    if shown.allowed.has(:call_off) {
      <menus.MenuItem on.click={Server.schedule.call_off(shown.id, @decision.seen)}>
        {translate("Call off")}
      </menus.MenuItem>
    }
    if shown.allowed.has(:put_back_on) {
      <menus.MenuItem on.click={Server.schedule.put_back_on(shown.id)}>
        {translate("Put back on")}
      </menus.MenuItem>
    }
    if shown.allowed.has(:delete) {
      <menus.MenuItem on.click={delete()}>{translate("Delete game")}</menus.MenuItem>
    }
  </menus.Menu>
  if @is_changing {
    <ChangeDialog shown={shown} on.close={@is_changing = false}/>
  }
}

view ChangeDialog(shown: ShownGame, on.close) {
  var draft = Draft.of(shown.fixture)

  <dialog.Dialog aria-label={translate("Change time or place")} on.close={on.close()}>
    <form
      edits={edit @draft}
      key={shown.id}
      on.submit={
        await Server.schedule.change(shown.id, form)
        on.close()
      }
    >
      <h2>{translate("Change time or place")}</h2>
      <FixtureFields fixture={edit @draft}/>
      <footer>
        <button class="primary">{translate("Save")}</button>
        <button type="button" on.click={on.close()}>{translate("Cancel")}</button>
      </footer>
    </form>
  </dialog.Dialog>
}

view FixtureFields(edit fixture: Draft<Fixture>) {
  <div class="pair">
    <Field label={translate("Day")} type="date" value={edit @fixture.day} required/>
    <Field label={translate("Kickoff")} type="time" value={edit @fixture.starts} required/>
  </div>
  <Field label={translate("Place")} value={edit @fixture.place} required/>
  <div><label>{translate("Note")} <textarea value={edit @fixture.note}></textarea></label></div>
}
