import calls { Edit }
import test_tabs { BrowserTab, css }
import server/scenarios { becomes_true, wait }
import ./account { signed_in }
import ./main { play }
import ./people { invited }
import ./player { Profile }
import ./scenes { Group, janas_group, names, set_profile }

with scenarios

test "a player finds a friend by a language that they speak, and can change their mind"
    with test_tabs {
  play(() => {
    ((ann, _), (bo, _), _) = (invited("ann"), invited("bo"), invited("cy"))
    set_profile(bo, Profile { name: "bo", languages: "Dari" })
    tab = ann.open_tab("/")
    expect tab.is_visible("The sides may let others guess when two people have named each other.")
    tab.type("Name a friend", "dari")
    tab.press("enter")
    tab.reload()
    expect tab.texts(css(".friend strong")) == ["bo"]
    expect bo.send(Server.friends.mine()) is none

    tab.click("Remove")
    expect ann.send(Server.friends.mine()) is none
  })
}

test "nobody can name themselves, a stranger or someone who is disabled" {
  play(() => {
    ((ann, ann_id), (_, bo_id)) = (invited("ann"), invited("bo"))
    signed_in("admin").send(Server.people.set_disabled(bo_id, true))
    expect ann.send(Server.friends.name(ann_id)) fails e
      and e.message == "Name someone other than yourself."
    for id in [bo_id, "nobody"] {
      expect ann.send(Server.friends.name(id)) fails e
        and e.message == "That person isn't in the group."
    }
  })
}

// ## A friend who is disabled

const promise = "If you name each other, you'll be dealt to the same side every week."

fn shows_as_usual(tab: BrowserTab, name: Str) -> Bool {
  tab.texts(css(".friend strong")) == [name]
    and tab.has_text(css(".friend"), promise)
    and not tab.has_text(css(".friend"), "has left the group")
}

fn warns_of(tab: BrowserTab, name: Str) -> Bool {
  tab.has_text(css(".friend"), "You named {name}, who has left the group.")
    and not tab.has_text(css(".friend"), promise)
    and tab.is_visible("Name a friend")
}

test "Ann is told that the Ed she named has left, and is dealt with the new Ed once she names him"
    with test_tabs {
  play(() => {
    var group = janas_group()
    (jana, ann) = (copy group.organizer, copy group.client("ann"))
    mistyped = group.invite("ed", "ed@exmaple.com")
    ann.send(Server.friends.name(mistyped))
    jana.send(Server.people.withdraw(mistyped))
    group.clients["ed"] = invited("ed").0
    group.tick("ed", true)
    group.client("ed").send(Server.friends.name(group.id_of("ann")))
    expect shows_as_usual(group.client("ed").open_tab("/"), "ann")

    tab = ann.open_tab(each("/", "/games/{group.game_id}"))
    expect warns_of(tab, "ed")
    tab.type("Name a friend", "ed")
    tab.press("enter")
    expect shows_as_usual(tab, "ed")
    group.publish(:afresh)
    expect group.teams().any(team => team.has("ann") and team.has("ed"))
  })
}

test "whoever named a disabled player gets the same warning, until that player is enabled"
    with test_tabs {
  play(() => {
    var group = janas_group()
    bo = group.id_of("bo")
    group.befriend("ann", "bo")
    group.client("cy").send(Server.friends.name(bo))
    group.organizer.send(Server.people.set_disabled(bo, true))
    (ann, cy) = (group.open_game("ann"), group.open_game("cy"))
    expect warns_of(ann, "bo") and cy.texts(css(".friend")) == ann.texts(css(".friend"))

    group.organizer.send(Server.people.set_disabled(bo, false))
    group.clients["bo"] = signed_in("bo")
    group.tick("bo", true)
    expect becomes_true(5s, () => shows_as_usual(ann, "bo") and shows_as_usual(cy, "bo"))
    group.publish(:afresh)
    expect group.teams() == [["ann", "bo"], ["cy", "di"]]
  })
}

test "a request for a disabled guest isn't taken for the guest who is added again, and can be removed"
    with test_tabs {
  play(() => {
    group = janas_group(["ann"])
    tam = group.add_guest("Tam")
    group.befriend_guest("ann", tam)
    group.organizer.send(Server.people.set_disabled(tam, true))
    _ = group.add_guest("Tam")
    tab = group.open_game("ann")
    expect warns_of(tab, "Tam")
    tab.click("Remove")
    expect group.client("ann").send(Server.friends.mine()) is none
  })
}

type Pick = u8 where it < 3

// Something that happens to one of the people who are called Sam.
type Step = invite | add_guest | disable(Pick) | enable(Pick) | withdraw(Pick) | name(Pick)

test "the same side is promised just while the name on Ann's page finds the person she named" (
  steps: List<Step>,
) with test_tabs {
  set_time_limit(2m)
  play(() => {
    group = janas_group(["ann"])
    (jana, ann) = (group.organizer, group.client("ann"))
    var sams: List<Text> = [group.invite("Sam", "sam@example.com"), group.add_guest("Sam K")]
    var named = copy sams[0]
    ann.send(Server.friends.name(named))
    tab = ann.open_tab("/")
    for i, step in steps[..min(steps.size, 8)] {
      match step {
        :invite => sams.insert(0, group.invite("Sam", "sam{i}@example.com"))
        :add_guest => if not names(ann.send(Server.players.everyone())).has("Sam") {
          sams.insert(0, group.add_guest("Sam"))
        }
        :disable(k) => _ = jana.post_call(Server.people.set_disabled(sams[k % sams.size], true))
        :enable(k) => _ = jana.post_call(Server.people.set_disabled(sams[k % sams.size], false))
        :withdraw(k) => _ = jana.post_call(Server.people.withdraw(sams[k % sams.size]))
        :name(k) => if ann.post_call(Server.friends.name(sams[k % sams.size])).status() < 400 {
          named = sams[k % sams.size]
        }
      }

      wait(2s)
      on_page = tab.texts(css(".friend strong"))
      everyone = ann.send(Server.players.everyone())
      is_there = everyone.any(it => it.id == named)
      expect tab.has_text(css(".friend"), promise) == is_there
      expect tab.is_visible("Name a friend") == not is_there
      expect everyone.filter(it => on_page.has(it.name)).map(it => it.id)
        == if is_there { [copy named] } else { List<Text>() }
    }
  })
}
