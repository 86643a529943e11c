import calls { Seen }
import test_tabs { css }
import server/scenarios { anonymous, becomes_true, checkpoint, kill, start, wait }
import ./account { joined, mailed_code, signed_in }
import ./attendance
import ./main { play }
import ./people
import ./reset
import ./scenes { Group, fixture_on, janas_group, janas_pairs, kick_off, plan, until_kickoff }
import ./schedule

with scenarios

fn points(group: Group, season: Season? = none) -> List<Text> {
  found = group.organizer.send(Server.standings.for_season(season))
  found.rows.map(row => "{row.name} {row.tally.points}")
}

test "a result goes to the published sides, whatever the ticks say later" {
  play(() => {
    var group = kick_off()
    group.clients["ed"] = joined("ed")
    group.tick("ed", true)
    for name in ["bo", "di"] { group.tick(name, false) }
    group.give("ann", 2, 0)
    expect points(group).is_empty()

    group.give("di", 2, 0)
    kill()
    start([])
    expect points(group) == ["ann 3", "bo 3", "cy 0", "di 0"]
  })
}

test "a game that has been played isn't dealt again, so a loser who unticks still gets the result" {
  play(() => {
    group = kick_off()
    wait(2h)
    group.tick("cy", false)
    wait(1h)
    expect group.publish(:afresh) fails e and e.message == "This game is over."

    group.finish(2, 0)
    expect points(group) == ["ann 3", "bo 3", "cy 0", "di 0"]
  })
}

test "a correction moves the points" {
  play(() => {
    group = kick_off()
    group.finish(2, 0)
    group.finish(0, 2)
    expect points(group) == ["cy 3", "di 3", "ann 0", "bo 0"]
  })
}

test "a score waits to be confirmed, and the week for corrections starts only then" {
  play(() => {
    group = janas_pairs()
    group.publish(:afresh)
    wait(until_kickoff)
    group.give("ann", 2, 0)
    wait(24h * 10)
    expect points(group).is_empty()

    group.give("cy", 2, 0)
    expect points(group) == ["ann 3", "bo 3", "cy 0", "di 0"]
    wait(24h * 6)
    group.finish(1, 1)
    expect points(group) == ["ann 1", "bo 1", "cy 1", "di 1"]
    wait(24h)
    expect group.give("ann", 2, 0) fails e
      and e.message == "This result is final, since it's over a week old."
  })
}

test "someone whose invitation is withdrawn keeps their points, and is a new player if invited again"
    with test_tabs {
  play(() => {
    (group, since) = (janas_group(["ann", "bo", "cy"]), checkpoint())
    group.befriend("bo", "cy")
    (ed, code) = (group.invite("Ed", "ed@example.com"), mailed_code("ed", since))
    group.organizer.send(Server.attendance.set_for(group.game_id, ed, true))
    group.publish(:afresh)
    wait(until_kickoff)
    group.finish(2, 0)

    group.organizer.send(Server.people.withdraw(ed))
    expect anonymous().send(Server.reset.set_password(code, "a-password")) fails e
      and e.kind is :invalid
    new_ed = group.invite("Ed", "ed@example.com")
    expect points(group) == ["ann 3", "Ed 3", "bo 0", "cy 0"]
    tab = group.client("ann").open_tab("/standings/{new_ed}")
    expect tab.texts(css("h1")) == ["Ed"] and tab.is_visible("No result yet")
  })
}

test "the table follows each player from side to side" with test_tabs {
  play(() => {
    var group = kick_off()
    bo = group.client("bo").open_tab("/standings")
    expect bo.is_visible("The standings begin with the first confirmed score.")
    group.finish(4, 1)
    expect becomes_true(5s, () => bo.texts(css(".place")) == ["1", "1", "3", "3"])
    bo.close()  // An open tab would send a whole day's refreshes at once when the clock skips.

    group.befriend("ann", "di")
    group.kick_off_on("2027-03-05")
    group.tick("di", false)
    group.finish(0, 1)
    group.kick_off_on("2027-03-06")
    group.finish(2, 2)

    tab = group.client("cy").open_tab("/standings")
    expect tab.texts(css("h1")) == ["Season 2026/27"] and tab.texts(css(".mine")) == ["cy"]
    expect tab.texts(css("thead tr"))
      == ["# Player Played Won Drawn Lost Goal difference Points per game Points Last five"]
    expect tab.texts(css("tbody tr")) == [
      "1 bo 3 2 1 0 +4 2.33 7 Won Won Drawn",
      "2 ann 3 1 1 1 +2 1.33 4 Won Lost Drawn",
      "3 cy 3 1 1 1 -2 1.33 4 Lost Won Drawn",
      "4 di 2 0 0 2 -4 0.00 0 Lost Lost",
    ]
    expect tab.texts(css(".game-day")) == ["Saturday, Mar 6", "Friday, Mar 5", "Thursday, Mar 4"]

    tab.click("ann")
    expect tab.texts(css(".stats dd")) == ["2", "4", "3", "1.33"]
    expect tab.texts(css(".outcome")) == ["Drawn", "Lost", "Won"]
    expect group.client("di").open_tab("/").texts(css(".stats dd")) == ["4", "0", "2", "0.00"]
  })
}

test "a game that's called off doesn't open a new season" {
  play(() => {
    var group = kick_off()
    group.finish(1, 0)
    july = fixture_on("2027-07-01")
    group.organizer.send(Server.schedule.call_off(plan(group.organizer, july), Seen.of(july)))
    wait(24h * 120)
    group.organizer = signed_in("admin")
    expect points(group) == ["ann 3", "bo 3", "cy 0", "di 0"]
  })
}

test "a new season starts from nothing, and the old one can still be read" with test_tabs {
  play(() => {
    var group = kick_off()
    group.finish(1, 0)
    cys_side = group.seen_by("cy").my_side
    wait(24h * 118)
    group.organizer = signed_in("admin")
    for name in group.clients.keys() { group.clients[name] = signed_in(name) }
    group.kick_off_on("2027-07-01")
    group.finish(0, 0)
    expect points(group) == ["ann 1", "bo 1", "cy 1", "di 1"]
    expect points(group, season: 2026) == ["ann 3", "bo 3", "cy 0", "di 0"]

    tab = group.client("ann").open_tab("/standings")
    expect tab.texts(css("h1, .game-day")) == ["Season 2027/28", "Thursday, Jul 1"]
    tab.click("2026/27")
    expect tab.texts(css("h1, .game-day")) == ["Season 2026/27", "Thursday, Mar 4"]
    tab.click("cy")
    expect tab.texts(css(".stats dd")) == ["3", "0", "1", "0.00"]
    expect tab.texts(css(".list small")) == [if cys_side == :blue { "Blue" } else { "Orange" }]
  })
}

test "a season ends at midnight by Leipzig's clocks" {
  play(() => {
    var group = janas_pairs(), game_ids = List<Text>()
    for fixture in [fixture_on("2027-06-30", "23:30"), fixture_on("2027-07-01", "00:30")] {
      group.game_id = plan(group.organizer, fixture)
      for name in group.clients.keys() { group.tick(name, true) }
      group.publish(:afresh)
      game_ids.push(group.game_id)
    }

    wait(24h * 121 + 14h)  // It's 1:00 on 1 July in Leipzig, and still June in UTC.
    group.organizer = signed_in("jana")
    for name in group.clients.keys() { group.clients[name] = signed_in(name) }
    Group { ..group, game_id: game_ids[0] }.finish(1, 0)
    Group { ..group, game_id: game_ids[1] }.finish(0, 0)

    expect group.organizer.send(Server.standings.for_season(none)).season == 2027
    expect group.standings()
      == ["ann", "bo", "cy", "di"].map(name => "{name}: 1 games, 0-1-0, 1 points, 0 goals")
    expect group.organizer.send(Server.standings.for_season(2026)).rows.all(it => it.played == 1)
    expect points(group, season: 2026) == ["ann 3", "bo 3", "cy 0", "di 0"]
  })
}
