import calls { Seen }
import tasks
import test_tabs { css }
import server/scenarios { becomes_true, wait }
import ./account { joined, signed_in }
import ./main { play }
import ./people { invited }
import ./scenes { names, plan, seen_by, thursday, until_kickoff }
import ./schedule

with scenarios

const tick = "I'm coming on Thursday, Mar 4"

test "a tick shows on everyone's screen, and can be taken back" with test_tabs {
  play(() => {
    id = plan(signed_in("admin"), thursday())
    (ann, bo) = (joined("ann").open_tab("/"), joined("bo").open_tab("/games/{id}"))
    expect ann.is_visible("Nobody has ticked yet")
    bo.click(tick)
    ann.click(tick)
    expect ann.is_visible("2 players are coming")
    expect becomes_true(5s, () => bo.texts(css(".coming .name")) == ["ann", "bo"])

    ann.click(tick)
    expect ann.is_visible("1 player is coming") and not ann.is_checked(tick)
  })
}

test "a tick that can't be saved goes back" with test_tabs {
  play(() => {
    _ = plan(signed_in("admin"), thursday())
    tab = joined("ann").open_tab("/")
    tab.set_network(:offline)
    tab.click(tick)
    expect tab.is_checked(tick)
    wait(1m)
    expect not tab.is_checked(tick)
  })
}

test "an organizer can tick and untick others, and a player can't" with test_tabs {
  play(() => {
    (admin, (ann, ann_id), bo) = (signed_in("admin"), invited("ann"), joined("bo"))
    id = plan(admin, thursday())
    tab = admin.open_tab("/games/{id}")
    tab.type("Tick someone else", "an")
    tab.press("enter")
    expect seen_by(ann, id).am_coming

    expect not bo.open_tab("/games/{id}").is_visible("Untick ann")
    expect bo.send(Server.attendance.set_for(id, ann_id, false)) fails e and e.kind is :forbidden
    expect admin.send(Server.attendance.set_for(id, "nobody", true)) fails e
      and e.message == "That person isn't in the group."

    tab.click("Untick ann")
    expect seen_by(ann, id).coming.is_empty()
  })
}

test "nobody's tick is lost when several come at once" {
  play(() => {
    id = plan(signed_in("admin"), thursday())
    group = ["ann", "bo", "cy"].map(name => joined(name))
    simulate(only: [], () => {
      _ = tasks.map_index(3, i => group[i].post_call(Server.attendance.set_mine(id, true)))
    })

    expect names(seen_by(group[0], id).coming) == ["ann", "bo", "cy"]
  })
}

test "someone who ticks just as they're disabled isn't coming" {
  play(() => {
    (admin, (ann, ann_id)) = (signed_in("admin"), invited("ann"))
    id = plan(admin, thursday())
    simulate(only: [], () => {
      replies = tasks.map_index(2, i => {
        if i == 0 { return ann.post_call(Server.attendance.set_mine(id, true)) }
        admin.post_call(Server.people.set_disabled(ann_id, true))
      })

      expect replies[0].status() < 500 and replies[1].status() < 400
    })

    expect seen_by(admin, id).coming.is_empty()
  })
}

test "a player can't tick a game that's called off or over" {
  play(() => {
    (admin, ann) = (signed_in("admin"), joined("ann"))
    id = plan(admin, thursday())
    ticking = Server.attendance.set_mine(id, true)
    admin.send(Server.schedule.call_off(id, Seen.of(thursday())))
    expect ann.send(ticking) fails e and e.message == "This game has been called off."

    admin.send(Server.schedule.put_back_on(id))
    wait(until_kickoff + 170m)
    ann.send(ticking)
    wait(10m)
    expect ann.send(ticking) fails e and e.message == "This game is over."
  })
}

test "someone who is disabled is unticked, and can't be ticked again" {
  play(() => {
    (admin, (ann, ann_id)) = (signed_in("admin"), invited("ann"))
    id = plan(admin, thursday())
    ann.send(Server.attendance.set_mine(id, true))
    admin.send(Server.people.set_disabled(ann_id, true))
    expect seen_by(admin, id).coming.is_empty()
    expect names(admin.send(Server.players.everyone())) == ["Admin"]
    expect admin.send(Server.attendance.set_for(id, ann_id, true)) fails e and e.kind is :invalid
  })
}
