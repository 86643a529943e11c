import calls { Seen }
import test_tabs { css, open_tab }
import server/scenarios { anonymous, wait }
import ./account { join_by_form }
import ./attendance
import ./main { play }
import ./scenes { fixture_on, gather, kick_off, plan, thursday, two_pairs, until_kickoff }
import ./schedule

with scenarios

test "a visitor has to join to see the games, and a sign-out clears every tab" with test_tabs {
  play(() => {
    expect anonymous().send(Server.games.overview()) fails e and e.kind is :signed_out
    tab = open_tab("/")
    join_by_form(tab, "ann")
    expect tab.is_visible("No game is planned yet.")
    open_tab("/").click("Sign out")
    expect tab.is_visible("Sign in") and not tab.is_visible("No game is planned yet.")
  })
}

test "a player switches to German, which covers the server's refusals too" with test_tabs {
  play(() => {
    tab = gather(["ann", "bo"]).client("ann").open_tab("/")
    tab.click("Language")
    tab.click("Deutsch")
    expect tab.is_visible("2 Leute kommen")
    tab.visit("/games/missing")
    expect tab.is_visible("Dieses Spiel steht nicht im Spielplan.")
  })
}

test "the next game is the earliest that hasn't been called off" with test_tabs {
  play(() => {
    group = gather(["ann"])
    for day in ["2027-03-18", "2027-03-11"] { _ = plan(group.organizer, fixture_on(day)) }
    group.organizer.send(Server.schedule.call_off(group.game_id, Seen.of(thursday())))

    tab = group.client("ann").open_tab("/")
    expect tab.texts(css(".hero .game-day")) == ["Thursday, Mar 11"]
    expect tab.texts(css(".list li")) == [
      "Thursday, Mar 4 6:00 PM · Rabet Called off",
      "Thursday, Mar 18 6:00 PM · Rabet I'm coming",
    ]
  })
}

test "a game that's called off after its sides are out leaves nobody waiting" with test_tabs {
  play(() => {
    group = two_pairs()
    group.publish(:afresh)
    group.organizer.send(Server.attendance.set_mine(group.game_id, true))
    group.organizer.send(Server.schedule.call_off(group.game_id, Seen.of(thursday())))
    wait(until_kickoff + 24h)

    tab = group.client("ann").open_tab("/")
    expect not tab.is_visible("Thursday, Mar 4: your side still has to confirm the score.")
    tab.click("Thursday, Mar 4")
    expect tab.texts(css(".alert")) == ["This game has been called off."]
  })
}

test "the recent games and a player's form are the latest five" with test_tabs {
  play(() => {
    var group = kick_off()
    group.finish(0, 1)
    for day in 5..=9 {
      group.kick_off_on("2027-03-0{day}")
      group.finish(1, if day == 9 { 1 } else { 0 })
    }

    tab = group.client("ann").open_tab("/")
    expect tab.texts(css(".outcome")) == ["Drawn", "Won", "Won", "Won", "Won"]
    tab.click("Standings")
    expect tab.texts(css(".form"))[0] == "Won Won Won Won Drawn"
  })
}
