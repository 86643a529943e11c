// Two sides, drawn on a pitch.
import icons { Icon }
import messages { translate }
import ../../share/football { Side }
import ../../src/players { Person }
import ./wording { say }

pub fn side_name(side: Side) -> Text {
  match side {
    :orange => translate("Orange")
    :blue => translate("Blue")
  }
}

// Anyone on a side who isn't in `coming` is marked as away.
pub view Pitch(orange: List<Person>, blue: List<Person>, coming: List<Person>, my_id: Str = "") {
  <div class="pitch grass">
    <Half side={:orange} team={orange} coming={coming} my_id={my_id}/>
    <Half side={:blue} team={blue} coming={coming} my_id={my_id}/>
  </div>
}

view Half(side: Side, team: List<Person>, coming: List<Person>, my_id: Str) {
  <div class="half {side.name}">
    <h3>{side_name(side)} " · " {say(:player_count(team.size))}</h3>
    <ul>
      for person in team {
        is_away = not coming.has(person)
        <li class.away={is_away} class.me={person.id == my_id}>
          <Icon name={icons.shirt} class="shirt"/>
          <bdi class="name">{person.name}</bdi>
          if is_away { <small>{translate("not coming")}</small> }
        </li>
      }
    </ul>
  </div>
}

pub view MySide(side: Side) {
  <p class="my-side {side.name}"><Icon name={icons.shirt}/>{say(:your_side(side_name(side)))}</p>
}
