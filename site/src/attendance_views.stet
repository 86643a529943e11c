// A player's own tick, and the list of everyone who is coming.
import avatar { Avatar }
import icons { Icon }
import messages { translate }
import ../../src/attendance
import ../../src/games { ShownGame }
import ./dates { day_name }
import ./guest_forms { AddGuestButton, GuestBadge }
import ./person_picker { PersonPicker }
import ./wording { say }

// The tick shows at once, and goes back if it can't be saved.
pub view Tick(shown: ShownGame, is_large: Bool = false) {
  live is_coming = Server.attendance.set_mine.pending_for(shown.id)?.is_coming else shown.am_coming

  if shown.allowed.has(:tick) {
    <label class="tick" class.large={is_large}>
      <input
        type="checkbox"
        aria-label={say(:coming_on(day_name(shown.fixture.day)))}
        checked={@is_coming}
        on.change={Server.attendance.set_mine(shown.id, checked)}
      />
      {translate("I'm coming")}
    </label>
  }
}

pub view WhoIsComing(shown: ShownGame) {
  live count = shown.coming.size
  live may_change = shown.allowed.has(:tick_others)

  <div class="card stack coming">
    <h2>
      {say(if shown.is_over { :ticked_count(@count) } else { :coming_count(@count) })}
    </h2>
    if @may_change {
      <PersonPicker
        label={translate("Tick someone else")}
        except={shown.coming}
        on.pick={Server.attendance.set_for(shown.id, value.id, true)}
      />
      <AddGuestButton game_id={shown.id}/>
    }
    <ul>
      for person in shown.coming {
        <li>
          <Avatar name={person.name}/>
          <div>
            <a href="/standings/{person.id}"><bdi class="name">{person.name}</bdi></a>
            if person.is_guest { " " <GuestBadge/> }
            <small class="muted"><bdi>{person.languages}</bdi></small>
          </div>
          if @may_change {
            <button
              class="icon ghost small"
              aria-label={say(:untick(person.name))}
              on.click={await Server.attendance.set_for(shown.id, person.id, false)}
            >
              <Icon name={icons.x}/>
            </button>
          }
        </li>
      }
    </ul>
  </div>
}
