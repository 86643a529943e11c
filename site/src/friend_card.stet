// Where a player names the friend whom they'd like beside them.
import avatar { Avatar }
import icons { Icon }
import messages { translate }
import ../../src/friends
import ../../src/players { Person }
import ./person_picker { PersonPicker }

pub view FriendCard(me: Person, friend: Person?) {
  <div class="card stack friend">
    <h2>{translate("A friend beside you")}</h2>
    if friend is some(named) {
      <div class="row">
        <Avatar name={named.name}/>
        <strong><bdi>{named.name}</bdi></strong>
        <button class="ghost small end" on.click={await Server.friends.clear()}>
          {translate("Remove")}
        </button>
      </div>
    } else {
      <PersonPicker
        label={translate("Name a friend")}
        except={[me]}
        on.pick={Server.friends.name(value.id)}
      />
    }
    <p>
      {translate(
        "If you name each other, you'll be dealt to the same side every week. Sides that are already out stay as they are."
      )}
    </p>
    <p>{translate("The sides may let others guess when two people have named each other.")}</p>
    <p class="hint">
      <Icon name={icons.lock}/>{translate("Only you can see this, so tell your friend yourself.")}
    </p>
  </div>
}
