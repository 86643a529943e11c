// Taking a no-show off their side, which sides.stet does.
import calls { Edit, Seen }
import tasks
import test_tabs { BrowserTab, css }
import server/scenarios { kill, start, wait }
import ./account { joined, signed_in }
import ./attendance
import ./friends
import ./main { play }
import ./people
import ./player { Profile }
import ./scenes {
  Group, history_on, janas_group, janas_pairs, names, set_profile, sides_on, thursday,
  until_kickoff,
}
import ./schedule
import ./scores
import ./sides

with scenarios

const dealt: List<List<Text>> = [["ann", "bo"], ["cy", "di"]]

// Ann and Bo have named each other, and Jana has dealt them against Cy and Di.
fn dealt_by_jana() -> Group {
  group = janas_pairs()
  group.publish(:afresh)
  group
}

// The same, with the guest Tam in Di's place. Returns Tam's id too.
fn dealt_with_tam() -> (Group, Text) {
  group = janas_group(["ann", "bo", "cy"])
  tam = group.add_guest("Tam")
  group.befriend("ann", "bo")
  group.publish(:afresh)
  (group, tam)
}

// Di has unticked, and Jana has taken her off ten minutes after kickoff.
fn without_di() -> Group {
  group = dealt_by_jana()
  group.tick("di", false)
  wait(until_kickoff + 10m)
  group.take_off(group.id_of("di"))
  group
}

// The game's history as Bo's page words it, without the dates.
fn undated_history(group: Group) -> List<Text> {
  bo = group.open_game("bo")
  found = history_on(bo).map(line => Text(line.cut_text(" Mar ").0))
  bo.close()
  found
}

test "someone who is taken off can't confirm the score, and earns nothing" {
  play(() => {
    group = without_di()
    group.give("ann", 2, 1)
    expect group.give("di", 2, 1) fails e and e.kind is :forbidden
    group.give("cy", 2, 1)
    expect group.standings() == [
      "ann: 1 games, 1-0-0, 3 points, 1 goals",
      "bo: 1 games, 1-0-0, 3 points, 1 goals",
      "cy: 1 games, 0-0-1, 0 points, -1 goals",
    ]
  })
}

test "someone who is taken off and then turns up is a latecomer" with test_tabs {
  play(() => {
    group = without_di()
    group.tick("di", true)
    expect group.open_game("di").is_visible("Waiting for the organizer to give them a side: di")
    group.publish(:latecomers)
    expect group.teams() == dealt
    expect undated_history(group)
      == ["Full deal by jana", "jana took di off", "Latecomers added by jana"]
  })
}

test "only an organizer takes someone off, and only if they have a side and aren't ticked"
    with test_tabs {
  play(() => {
    var group = dealt_by_jana()
    group.clients["ed"] = joined("ed")
    group.tick("bo", false)
    taking_bo_off = Server.sides.take_off(group.game_id, group.id_of("bo"))
    expect group.client(each("ann", "bo")).send(taking_bo_off) fails e and e.kind is :forbidden
    expect group.take_off(group.id_of("cy")) fails e
      and e.message == "That player is ticked, so they can't be taken off."
    for id in [group.id_of("ed"), "nobody"] {
      expect group.take_off(id) fails e and e.message == "That player has no side in this game."
    }

    expect group.teams() == dealt and undated_history(group) == ["Full deal by jana"]
  })
}

test "friends keep their requests when one is taken off, and are put together again"
    with test_tabs {
  play(() => {
    group = dealt_by_jana()
    for name in ["bo", "di"] { group.tick(name, false) }
    for name in ["bo", "di"] { group.take_off(group.id_of(name)) }
    expect group.teams() == [["ann"], ["cy"]]
    expect undated_history(group) == ["Full deal by jana", "jana took bo off", "jana took di off"]
    expect group.client("ann").send(Server.friends.mine())?.name == "bo"
    expect group.client("bo").send(Server.friends.mine())?.name == "ann"

    for name in ["bo", "di"] { group.tick(name, true) }
    group.publish(:latecomers)
    expect group.teams() == dealt
  })
}

test "a side that's left with only a guest has nobody to confirm" with test_tabs {
  play(() => {
    (group, _) = dealt_with_tam()
    tams = if group.seen_by("cy").my_side == :orange { "Orange" } else { "Blue" }
    group.tick("cy", false)
    expect not group.open_game("ann").is_visible(css(".only-guests"))
    group.take_off(group.id_of("cy"))
    expect group.open_game("bo").texts(css(".only-guests"))
      == ["{tams} has only guests, so it has nobody to confirm the score. The score waits."]
  })
}

test "the line keeps the player's old name, even after a handover, but not the organizer's"
    with test_tabs {
  play(() => {
    var (group, tam) = dealt_with_tam()
    group.clients["ed"] = joined("ed")
    jana = group.organizer
    jana.send(Server.attendance.set_for(group.game_id, tam, false))
    group.take_off(tam)
    group.rename_guest(tam, "Tam K")
    group.hand_over(tam, group.id_of("ed"))
    set_profile(jana, Profile { name: "Jana M" })
    expect group.teams() == [["ann", "bo"], ["cy"]]
    expect undated_history(group) == ["Full deal by Jana M", "Jana M took Tam off"]
  })
}

test "someone who is disabled can be taken off, while friends are apart and a latecomer waits" {
  play(() => {
    var group = dealt_by_jana()
    group.befriend("ann", "cy")
    group.clients["ed"] = joined("ed")
    group.tick("ed", true)
    di = group.id_of("di")
    group.organizer.send(Server.people.set_disabled(di, true))
    group.take_off(di)
    expect group.teams() == [["ann", "bo"], ["cy"]]
    expect names(group.seen_by("ed").latecomers) == ["ed"]
  })
}

// ## Through the page

test "an organizer takes a no-show off once, even if the reply is lost, and that outlasts a restart"
    with test_tabs {
  play(() => {
    group = dealt_by_jana()
    group.tick("di", false)
    wait(until_kickoff + 10m)
    (office, bo) = (group.open_office(), group.open_game("bo"))
    before = sides_on(bo)
    expect before.sorted() == dealt and bo.texts(css(".away")) == ["di not coming"]

    office.click("Take off di")
    expect office.is_visible("Take di off their side?")
    expect office.screen().contains("Nobody else will move.")
    office.click("Cancel")
    wait(5s)
    expect sides_on(bo) == before

    office.click("Take off di")
    office.set_network(each(:lost_reply(1), :repeat(5s)))
    office.click("Take them off")
    wait(30s)
    expect not office.is_visible(css("dialog"))
    if each(false, true) {
      kill()
      start([])
      for tab in [office, bo] { tab.reload() }
    }

    after = before.map(team => team.filter(name => name != "di"))
    expect sides_on(bo) == after and sides_on(office) == after
    expect office.texts(css(".strengths p"))
      == after.map(team => "{if team == ["cy"] { "1.50" } else { "3.00" }} points per game in all")
    expect history_on(bo)
      == ["Full deal by jana Mar 1, 2027, 10:00 AM", "jana took di off Mar 4, 2027, 6:10 PM"]
  })
}

test "only an organizer is offered it, and they're refused if the player ticks while they confirm"
    with test_tabs {
  play(() => {
    group = dealt_by_jana()
    group.tick("bo", false)
    (office, ann) = (group.open_office(), group.open_game("ann"))
    expect ann.texts(css(".away")) == ["bo not coming"] and ann.count(css(".pitch button")) == 0
    expect office.count(css(".pitch button")) == 1
    office.click("Take off bo")

    // Her page has heard of his tick by the time that she confirms, or else only the server has.
    if each(true, false) {
      group.tick("bo", true)
      wait(2s)
      office.click("Take them off")
    } else {
      office.set_network(:late_request(2s))
      office.click("Take them off")
      group.tick("bo", true)
    }

    wait(3s)
    expect office.is_visible("That player is ticked, so they can't be taken off.")
    expect group.teams() == dealt and undated_history(group) == ["Full deal by jana"]
  })
}

test "no-shows are taken off one at a time, and the last on a side is refused" with test_tabs {
  play(() => {
    group = dealt_by_jana()
    for name in ["bo", "cy", "di"] { group.tick(name, false) }
    office = group.open_office()
    for name in ["bo", "di", "cy"] {
      office.click("Take off {name}")
      office.click("Take them off")
    }

    expect office.is_visible("The last player on a side can't be taken off.")
    office.click("Cancel")
    expect sides_on(office).sorted() == [["ann"], ["cy"]]
  })
}

test "the button goes once the game has a score, or is over" with test_tabs {
  play(() => {
    group = dealt_by_jana()
    group.tick("di", false)
    wait(until_kickoff)
    if each(true, false) { group.give("ann", 1, 0) } else { wait(3h) }
    office = group.open_office()
    expect office.texts(css(".away")) == ["di not coming"]
  })
}

// ## Where an older rule comes first

test "the last player on a side stays on it, until a latecomer has joined them" with test_tabs {
  play(() => {
    group = without_di()
    group.tick("cy", false)
    expect group.take_off(group.id_of("cy")) fails e
      and e.message == "The last player on a side can't be taken off."
    expect undated_history(group) == ["Full deal by jana", "jana took di off"]

    group.tick("di", true)
    group.publish(:latecomers)
    group.take_off(group.id_of("cy"))
    expect group.teams() == [["ann", "bo"], ["di"]]
  })
}

test "nobody is taken off once the game is over" {
  play(() => {
    group = dealt_by_jana()
    for name in ["bo", "di"] { group.tick(name, false) }
    wait(until_kickoff + 3h - 1m)
    group.take_off(group.id_of("bo"))
    wait(1m)
    expect group.take_off(group.id_of("di")) fails e and e.message == "This game is over."
    expect group.teams() == [["ann"], ["cy", "di"]]
  })
}

test "nobody is taken off while the game has a score, confirmed or not" {
  play(() => {
    group = dealt_by_jana()
    group.tick("di", false)
    wait(until_kickoff)
    group.give("ann", 2, 1)
    is_confirmed = each(false, true)
    if is_confirmed { group.give("cy", 2, 1) }
    expect group.take_off(group.id_of("di")) fails e
      and e.message == "This game has a score, so it can't be changed."
    expect group.teams() == dealt
    if is_confirmed { return }

    seen = Seen.of(group.seen_by("ann").scoresheet)
    group.organizer.send(Server.scores.withdraw(group.game_id, seen))
    group.take_off(group.id_of("di"))
    expect group.teams() == [["ann", "bo"], ["cy"]]
  })
}

test "nobody is taken off while the game is called off" {
  play(() => {
    group = dealt_by_jana()
    group.tick("di", false)
    group.organizer.send(Server.schedule.call_off(group.game_id, Seen.of(thursday())))
    expect group.take_off(group.id_of("di")) fails e
      and e.message == "This game has been called off."
  })
}

// ## Races

test "if two organizers take off the same player at once, or a side's last two, one is refused" {
  play(() => {
    group = dealt_by_jana()
    for name in ["cy", "di"] { group.tick(name, false) }
    organizers = [group.organizer, signed_in("admin")]
    ids = [group.id_of("di"), group.id_of(each("di", "cy"))]
    replies = simulate(only: [], () => tasks.map_index(2, i => {
      organizers[i].post_call(Server.sides.take_off(group.game_id, ids[i]))
    }))

    expect replies.count(it => it.status() == 200) == 1 and group.history().size == 2
    expect group.teams().map(team => team.size) == [2, 1]
  })
}

test "someone who ticks just as they're taken off keeps their side, or else is a latecomer" {
  play(() => {
    group = dealt_by_jana()
    group.tick("di", false)
    taking_off = Server.sides.take_off(group.game_id, group.id_of("di"))
    janas_turn = each(0, 1)
    replies = simulate(only: [], () => tasks.map_index(2, turn => {
      if turn == janas_turn {
        group.organizer.post_call(taking_off)
      } else {
        group.client("di").post_call(Server.attendance.set_mine(group.game_id, true))
      }
    }))

    if replies[janas_turn].status() == 200 {
      expect names(group.seen_by("di").latecomers) == ["di"] and group.history().size == 2
    } else {
      expect replies[janas_turn].contains("is ticked")
      expect group.teams() == dealt and group.history().size == 1
    }
  })
}

test "if a score is given just as someone is taken off, exactly one of those is saved" {
  play(() => {
    group = dealt_by_jana()
    group.tick("di", false)
    wait(until_kickoff)
    taking_off = Server.sides.take_off(group.game_id, group.id_of("di"))
    seen = Seen.of(group.seen_by("di").scoresheet)
    scoring = Server.scores.give(group.game_id, seen, group.score(1, 0))
    janas_turn = each(0, 1)
    replies = simulate(only: [], () => tasks.map_index(2, turn => {
      if turn == janas_turn {
        group.organizer.post_call(taking_off)
      } else {
        group.client("di").post_call(scoring)
      }
    }))

    after = group.seen_by("di")
    expect replies.count(it => it.status() == 200) == 1
    expect (after.my_side is none) == (after.report is none)
  })
}
