// Two sides, drawn on a pitch.
import icons { Icon }
import messages { translate }
import ../../share/football { Side }
import ../../src/games { ShownGame }
import ../../src/players { Person }
import ./shown_game { team_of }
import ./wording { say, side_name }

// Anyone on a side who isn't ticked is marked as away.
pub view Pitch(shown: ShownGame, my_id: Str, on.take_off: Person) {
  <div class="pitch grass">
    for side in Side.all key side {
      <Half shown={shown} side={side} my_id={my_id} on.take_off={on.take_off(value)}/>
    }
  </div>
}

view Half(shown: ShownGame, side: Side, my_id: Str, on.take_off: Person) {
  live team = team_of(shown, side)

  <div class="half {side.name}">
    <h3>{side_name(side)} " · " {say(:player_count(@team.size))}</h3>
    <ul>
      for person in @team {
        is_away = not shown.coming.has(person)
        <li class.away={is_away} class.me={person.id == my_id}>
          <Icon name={icons.shirt} class="shirt"/>
          <bdi class="name">{person.name}</bdi>
          if is_away { <small>{translate("not coming")}</small> }
          if is_away and shown.allowed.has(:take_off) {
            <button
              class="small"
              aria-label={say(:take_off(person.name))}
              on.click={on.take_off(person)}
            >
              {translate("Take off")}
            </button>
          }
        </li>
      }
    </ul>
  </div>
}

pub view MySide(side: Side) {
  <p class="my-side {side.name}"><Icon name={icons.shirt}/>{say(:your_side(side_name(side)))}</p>
}
