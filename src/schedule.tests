import test_tabs { css }
import time
import server/scenarios { wait }
import ./account { joined, signed_in }
import ./main { play }
import ./scenes {
  Group, fixture_on, janas_group, janas_pairs, names, plan, seen_by, thursday, until_kickoff,
}
import ./attendance
import ./people
import ./games

with scenarios

fn move(group: Group, to: Fixture) {
  was = seen_by(group.organizer, group.game_id).fixture
  _ = group.organizer.send(Server.schedule.change(group.game_id, Edit.of(was, to)))
}

test "kickoff follows Leipzig's clocks into summer time" {
  expect kickoff_of(fixture_on("2027-03-25")) == time.parse("2027-03-25T17:00:00Z")
  expect kickoff_of(fixture_on("2027-04-01")) == time.parse("2027-04-01T16:00:00Z")
}

test "an organizer plans three weeks at once, even if the reply is lost" with test_tabs {
  play(() => {
    tab = signed_in("admin").open_tab("/")
    tab.click("Plan games")
    tab.type("Day", "2027-03-18")
    tab.type("Kickoff", "18:00")
    tab.type("Place", "Rabet")
    tab.type("Number of weeks", "3")
    tab.set_network(each(:ok, :lost_reply(1)))
    tab.click("Add to the schedule")
    wait(45s)
    expect tab.texts(css(".game-day"))
      == ["Thursday, Mar 18", "Thursday, Mar 25", "Thursday, Apr 1"]
    expect tab.texts(css(".game-where")) == List.filled(3, Text("6:00 PM · Rabet"))
  })
}

test "an organizer moves a game, calls it off, puts it back on and deletes it" with test_tabs {
  play(() => {
    admin = signed_in("admin")
    tab = admin.open_tab("/games/{plan(admin, thursday())}")
    tab.click("Manage game")
    tab.click("Change time or place")
    tab.type("Day", "2027-03-05")
    tab.type("Note", "Bring water")
    tab.click("Save")
    expect tab.texts(css("h1")) == ["Friday, Mar 5"] and tab.is_visible("Bring water")

    tab.click("Manage game")
    tab.click("Call off")
    expect tab.is_visible("This game has been called off.")
    tab.click("Manage game")
    tab.click("Put back on")
    expect not tab.is_visible("This game has been called off.")

    tab.click("Manage game")
    tab.click("Delete game")
    tab.click("Delete")
    expect tab.address() == "/" and tab.is_visible("No game is planned yet.")
  })
}

test "a game can't be in the past, too far ahead or on top of another" {
  play(() => {
    admin = signed_in("admin")
    expect plan(admin, fixture_on("2027-03-01", "09:30")) fails e
      and e.message == "That time has already passed."
    expect plan(admin, fixture_on("9999-12-31")) fails e and e.message.contains("a year ahead")

    _ = plan(admin, fixture_on("2027-03-11"))
    expect admin.send(Server.schedule.add(Series { first: thursday(), weeks: 2 })) fails e
      and e.message.contains("already a game")

    id = plan(admin, thursday())  // The refused series left nothing behind to clash with.
    expect admin.send(
      Server.schedule.change(id, Edit.of(thursday(), fixture_on("2027-02-25")))
    ) fails e and e.message == "That time has already passed."
  })
}

test "52 weeks are planned only if the last is within a year, and all keep their time" {
  play(() => {
    jana = janas_pairs().organizer
    too_late = Series { first: fixture_on("2027-03-12"), weeks: 52 }
    expect jana.send(Server.schedule.add(too_late)) fails e
      and e.message == "Games can be planned up to a year ahead."
    expect jana.send(Server.games.overview()).upcoming.size == 1

    _ = jana.send(Server.schedule.add(Series { first: fixture_on("2027-03-05"), weeks: 52 }))
    fixtures = jana.send(Server.games.overview()).upcoming.map(it => it.fixture)
    expect fixtures.size == 53 and fixtures.all(it => it.starts == thursday().starts)
    expect fixtures.last() == fixture_on("2028-02-25")
  })
}

test "a game that's called off can't be moved, but can be deleted" with test_tabs {
  play(() => {
    group = janas_pairs()
    (jana, id) = (group.organizer, group.game_id)
    jana.send(Server.schedule.call_off(id, Seen.of(thursday())))
    expect move(group, fixture_on("2027-03-11")) fails e
      and e.message == "This game has been called off."
    jana.send(Server.schedule.delete(id, Seen.of(thursday())))
    expect group.open_game("ann").texts(css("h1")) == ["That game isn't on the schedule."]
  })
}

test "a game that was rained off can be dealt again once it's moved" {
  play(() => {
    group = janas_pairs()
    group.publish(:afresh)
    wait(until_kickoff + 4h)
    group.organizer.send(Server.attendance.set_for(group.game_id, group.id_of("di"), false))
    expect group.publish(:afresh) fails e and e.message == "This game is over."

    move(group, fixture_on("2027-03-11"))
    group.publish(:afresh)
    expect group.teams() == [["ann", "bo"], ["cy"]]
    expect group.history().map(it => it.kind) == [:afresh, :afresh]
  })
}

test "a game that has been moved isn't called off or deleted from a screen that's behind" {
  play(() => {
    admin = signed_in("admin")
    id = plan(admin, thursday())
    _ = admin.send(Server.schedule.change(id, Edit.of(thursday(), fixture_on("2027-03-05"))))
    seen = Seen.of(thursday())
    for call in [Server.schedule.call_off(id, seen), Server.schedule.delete(id, seen)] {
      expect admin.send(call) fails e and e.code == "changed_elsewhere"
    }
  })
}

test "a player can't change the schedule, with the page or without it" with test_tabs {
  play(() => {
    (ann, id, seen) = (joined("ann"), plan(signed_in("admin"), thursday()), Seen.of(thursday()))
    expect not ann.open_tab("/").is_visible("Plan games")
    expect not ann.open_tab("/games/{id}").is_visible("Manage game")

    expect plan(ann, fixture_on("2027-03-05")) fails e and e.kind is :forbidden
    expect ann.send(Server.schedule.change(id, Edit.of(thursday(), thursday()))) fails e
      and e.kind is :forbidden
    for call in [
      Server.schedule.call_off(id, seen),
      Server.schedule.put_back_on(id),
      Server.schedule.delete(id, seen),
    ] {
      expect ann.send(call) fails e and e.kind is :forbidden
    }

    expect not seen_by(ann, id).is_called_off
  })
}

// ## Moving a game that a disabled player had ticked

const until_friday = 96h

test "someone who was disabled while a game was called off isn't dealt into it once it's moved" {
  play(() => {
    group = janas_group()
    (jana, id) = (group.organizer, group.game_id)
    (ed, tam) = (group.invite("Ed", "ed@example.com"), group.add_guest("Tam"))
    jana.send(Server.attendance.set_for(id, ed, true))
    jana.send(Server.schedule.call_off(id, Seen.of(thursday())))
    wait(until_friday)
    for player_id in [group.id_of("di"), tam] {
      jana.send(Server.people.set_disabled(player_id, true))
    }

    jana.send(Server.people.withdraw(ed))
    jana.send(Server.schedule.put_back_on(id))
    move(group, fixture_on("2027-03-11"))
    expect names(group.seen_by("ann").coming) == ["ann", "bo", "cy"]

    group.publish(:afresh)
    wait(24h * 7)
    group.finish(1, 1)
    expect group.standings()
      == ["ann", "bo", "cy"].map(name => "{name}: 1 games, 0-1-0, 1 points, 0 goals")
  })
}

test "a disabled player keeps their side in a game that's moved, until they're taken off"
    with test_tabs {
  play(() => {
    group = janas_pairs()
    group.publish(:afresh)
    wait(until_friday)
    group.organizer.send(Server.people.set_disabled(group.id_of("di"), true))
    (dealt, history) = (group.seen_by("ann"), group.history())

    // A game that stays in the past keeps its ticks.
    move(group, Fixture { ..thursday(), place: "Park", note: "Rained off" })
    expect names(group.seen_by("ann").coming) == ["ann", "bo", "cy", "di"]

    move(group, fixture_on("2027-03-11"))
    moved = group.seen_by("ann")
    expect moved.orange == dealt.orange and moved.blue == dealt.blue
    expect group.history() == history
    office = group.open_office()
    expect office.texts(css(".away .name")) == ["di"] and office.is_visible("not coming")
    office.click("Take off di")
    office.click("Take them off")
    expect group.teams() == [["ann", "bo"], ["cy"]]
  })
}
