import tasks
import test_tabs { BrowserTab, css }
import server/scenarios { becomes_true, wait }
import ./attendance
import ./main { play }
import ./scenes { kick_off, two_pairs, thursday, until_kickoff }
import ./schedule

with scenarios

test "a score counts once a player from each side has given it" {
  play(() => {
    group = kick_off()
    for name in ["ann", "ann", "bo"] { group.give(name, 3, 1) }
    group.give("cy", 3, 2)
    expect group.seen_by("di").scoresheet.agreed is none

    group.give("bo", 3, 2)
    expect group.seen_by("di").scoresheet.agreed == group.score(3, 2)
    expect group.seen_by("di").agreed_by == ["cy", "bo"]
  })
}

test "nobody gives a score too early, or for a game that they aren't in" {
  play(() => {
    group = two_pairs()
    expect group.give("ann", 1, 0) fails e and e.kind is :forbidden
    group.tick("di", false)
    group.publish(:afresh)
    group.tick("di", true)
    wait(until_kickoff - 10m)
    expect group.give("ann", 1, 0) fails e and e.message == "The game hasn't kicked off yet."

    wait(10m)
    seen = Seen.of(group.seen_by("ann").scoresheet)
    for outsider in [group.client("di"), group.organizer] {
      expect outsider.send(Server.scores.give(group.game_id, seen, group.score(1, 0))) fails e
        and e.message == "Only a player on one of the sides can give the score."
    }
  })
}

test "of two different scores that are sent at once, one is kept and the other is refused" {
  play(() => {
    group = kick_off()
    seen = Seen.of(group.seen_by("ann").scoresheet)
    rivals = [group.client("ann"), group.client("cy")]
    replies = simulate(only: [], () => tasks.map_index(2, i => {
      rivals[i].post_call(Server.scores.give(group.game_id, seen, Score { orange: i, blue: 0 }))
    }))

    expect replies.count(reply => reply.contains("have just changed")) == 1
    sheet = group.seen_by("ann").scoresheet
    expect sheet.reported is not none and sheet.agreed is none
  })
}

test "a score for sides that have since been dealt again is refused" {
  play(() => {
    group = kick_off()
    seen = Seen.of(group.seen_by("ann").scoresheet)
    group.tick("di", false)
    group.publish(:afresh)
    expect group.client("ann")
        .send(Server.scores.give(group.game_id, seen, group.score(1, 0))) fails e
      and e.code == "changed_elsewhere"
  })
}

test "a score fixes the game, until whoever gave it or an organizer withdraws it" {
  play(() => {
    group = kick_off()
    group.give("ann", 1, 0)
    fixed = "This game has a score, so it can't be changed."
    expect group.publish(each(:afresh, :latecomers)) fails e and e.message == fixed
    expect group.organizer.send(
      Server.schedule.call_off(group.game_id, Seen.of(thursday()))
    ) fails e and e.message == fixed
    expect group.organizer.send(
      Server.schedule.change(group.game_id, calls.Edit.of(thursday(), thursday()))
    ) fails e and e.message == fixed

    withdrawing = Server.scores.withdraw(group.game_id, Seen.of(group.seen_by("cy").scoresheet))
    expect group.client("cy").send(withdrawing) fails e and e.kind is :forbidden
    each(group.client("ann"), group.organizer).send(withdrawing)
    group.publish(:afresh)
  })
}

test "a result stands until both sides correct it, and is final after a week" {
  play(() => {
    group = kick_off()
    group.finish(1, 0)
    group.give("cy", 0, 5)
    expect group.seen_by("di").scoresheet.agreed == group.score(1, 0)
    group.give("ann", 1, 0)
    expect group.seen_by("di").scoresheet.reported is none

    wait(24h * 7 - 1h)
    group.finish(1, 1)
    expect group.seen_by("di").scoresheet.agreed == group.score(1, 1)
    group.give("cy", 1, 2)
    wait(1h)
    expect group.give("ann", 1, 2) fails e and e.message.starts_with("This result is final")
    expect group.seen_by("di").report is none
  })
}

// ## Through the page

fn send_score(tab: BrowserTab, orange: Str, blue: Str) {
  tab.type("Orange", orange)
  tab.type("Blue", blue)
  tab.click("Send the score")
}

test "one side sends a score and the other confirms it, even if replies are lost" with test_tabs {
  play(() => {
    group = kick_off()
    ann = group.open_game("ann")
    send_score(ann, "100", "2")
    expect ann.is_visible("Enter from 0 to 99 goals.")
    ann.set_network(:lost_reply(1))
    send_score(ann, "4", "2")
    wait(45s)
    expect ann.is_visible("Not confirmed yet") and not ann.is_visible("Confirm this score")

    reminder = "Thursday, Mar 4: your side still has to confirm the score."
    expect not group.client("bo").open_tab("/").is_visible(reminder)
    cy = group.client("cy").open_tab("/")
    cy.click(reminder)
    cy.set_network(:lost_reply(1))
    cy.click("Confirm this score")
    wait(45s)
    for tab in [ann, cy] {
      expect tab.texts(css(".scoreboard")) == ["Orange 4 : 2 Blue"]
      expect tab.is_visible("Confirmed by ann and cy.")
    }
  })
}

test "a player disputes a score, and each side then sees its own outcome" with test_tabs {
  play(() => {
    group = kick_off()
    group.give("ann", 2, 2)
    (cy, score) = (group.open_game("cy"), group.score(2, 3))
    cy.click("Give another score")
    send_score(cy, "{score.orange}", "{score.blue}")
    group.open_game("bo").click("Confirm this score")

    for (name, outcome) in [("ann", "Lost"), ("di", "Won")] {
      home = group.client(name).open_tab("/")
      expect home.texts(css(".outcome")) == [outcome] and not home.is_visible(css(".score-needed"))
      expect home.texts(css(".goals")) == ["{score.orange} : {score.blue}"]
    }
  })
}

test "only whoever gave a score is offered Withdraw, which brings back the form" with test_tabs {
  play(() => {
    group = kick_off()
    group.give("ann", 2, 2)
    expect not group.open_game("bo").is_visible("Withdraw")
    ann = group.open_game("ann")
    ann.click("Withdraw")
    expect ann.is_visible("What was the score?")
  })
}

test "a score that changes while it's on the screen isn't confirmed unread" with test_tabs {
  play(() => {
    group = kick_off()
    group.give("ann", 2, 2)
    cy = group.open_game("cy")
    group.give("ann", 9, 2)
    wait(5s)
    cy.click("Confirm this score")
    expect group.seen_by("cy").scoresheet.agreed is none
  })
}

test "the form appears at kickoff, for the players alone" with test_tabs {
  play(() => {
    group = two_pairs()
    group.publish(:afresh)
    wait(until_kickoff - 1m)
    ann = group.open_game("ann")
    expect not ann.is_visible("Send the score")
    expect becomes_true(70s, () => ann.is_visible("Send the score"))
    expect not group.open_office().is_visible("Send the score")
  })
}

test "a latecomer who never got a side is told that the result isn't theirs" with test_tabs {
  play(() => {
    group = kick_off()
    group.organizer.send(Server.attendance.set_mine(group.game_id, true))
    group.finish(1, 0)
    tab = group.open_office()
    expect tab.is_visible("Not on a side, so they get no result: Admin")
    expect tab.is_visible("5 players ticked") and not tab.is_visible("Add latecomers")
  })
}

test "a player suggests a correction, and the other side keeps the result" with test_tabs {
  play(() => {
    group = kick_off()
    group.finish(1, 1)
    cy = group.open_game("cy")
    cy.click("Suggest a correction")
    send_score(cy, "2", "1")
    ann = group.open_game("ann")
    expect ann.texts(css(".scoreboard")) == ["Orange 1 : 1 Blue", "Orange 2 : 1 Blue"]
    ann.click("Keep the result")
    expect ann.texts(css(".scoreboard")) == ["Orange 1 : 1 Blue"]
  })
}
