// Where a player names the friend whom they'd like beside them.
import avatar { Avatar }
import icons { Icon }
import messages { translate }
import ../../src/friends { Friend }
import ../../src/players { Person }
import ./person_picker { PersonPicker }
import ./wording { say }

pub view FriendCard(me: Person, friend: Friend?) {
  live has_left = friend?.has_left == true

  <div class="card stack friend">
    <h2>{translate("A friend beside you")}</h2>
    if friend is some(named) {
      <div class="row">
        if named.has_left {
          <p class="alert warning">{say(:friend_has_left(named.name))}</p>
        } else {
          <Avatar name={named.name}/>
          <strong><bdi>{named.name}</bdi></strong>
        }
        <button class="ghost small end" on.click={await Server.friends.clear()}>
          {translate("Remove")}
        </button>
      </div>
    }
    if friend is none or @has_left {
      <PersonPicker
        label={translate("Name a friend")}
        except={[me]}
        on.pick={Server.friends.name(value.id)}
      />
    }
    if not @has_left {
      <p>
        {translate(
          "If you name each other, you'll be dealt to the same side every week. Sides that are already out stay as they are."
        )}
      </p>
    }
    <p>{translate("The sides may let others guess when two people have named each other.")}</p>
    <p class="hint">
      <Icon name={icons.lock}/>{translate("Only you can see this, so tell your friend yourself.")}
    </p>
  </div>
}
