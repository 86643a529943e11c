import calls { Edit }
import test_tabs { css }
import server/scenarios
import ./account { signed_in }
import ./main { play }
import ./people { invited }
import ./player { Profile }

with scenarios

test "a player finds a friend by a language that they speak, and can change their mind"
    with test_tabs {
  play(() => {
    ((ann, _), (bo, _), _) = (invited("ann"), invited("bo"), invited("cy"))
    profile = Profile { name: "bo" }
    _ = bo.send(Server.players.change_profile(Edit.of(profile, Profile {
      ..profile,
      languages: "Dari",
    })))

    tab = ann.open_tab("/")
    expect tab.is_visible("The sides may let others guess when two people have named each other.")
    tab.type("Name a friend", "dari")
    tab.press("enter")
    tab.reload()
    expect tab.texts(css(".friend strong")) == ["bo"]
    expect bo.send(Server.friends.mine()) is none

    tab.click("Remove")
    expect ann.send(Server.friends.mine()) is none
  })
}

test "nobody can name themselves, a stranger or someone who has left" {
  play(() => {
    ((ann, ann_id), (_, bo_id)) = (invited("ann"), invited("bo"))
    signed_in("admin").send(Server.people.set_disabled(bo_id, true))
    expect ann.send(Server.friends.name(ann_id)) fails e
      and e.message == "Name someone other than yourself."
    for id in [bo_id, "nobody"] {
      expect ann.send(Server.friends.name(id)) fails e
        and e.message == "That person isn't in the group."
    }
  })
}
