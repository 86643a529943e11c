import calls { Edit }
import tasks
import test_tabs { BrowserTab, css }
import server/scenarios { becomes_true, kill, start, wait }
import ./account { joined, signed_in }
import ./attendance
import ./friends
import ./games
import ./handovers
import ./main { play }
import ./people
import ./player { Profile }
import ./scenes {
  Group, fixture_on, guests_against_players, janas_group, janas_pairs, names, plan,
  samirs_first_game, seen_by, set_profile, thursday, wait_for_kickoff,
}
import ./schedule
import ./sides

with scenarios

test "a guest who joins gets their games, even final ones, and nobody else's change" {
  play(() => {
    var (group, guest) = samirs_first_game()
    (jana, first_game) = (copy group.organizer, copy group.game_id)
    group.come_late(guest)
    group.publish(:latecomers)
    wait_for_kickoff("2027-03-11")
    group.finish(2, 2)

    // He plays a third game with his account, beside Ann, and they lose.
    group.clients["Samir 2"] = joined("Samir")
    (samir, account) = (copy group.client("Samir 2"), group.id_of("Samir 2"))
    group.game_id = plan(jana, fixture_on("2027-03-18"))
    for name in ["ann", "bo", "cy", "Samir 2"] { group.tick(name, true) }
    group.befriend("bo", "cy")
    group.publish(:afresh)
    wait_for_kickoff("2027-03-18")
    group.finish(0, 1)

    wait(24h * 8)
    group.game_id = plan(jana, fixture_on("2027-04-01"))
    for id in [guest, account] {
      jana.send(Server.attendance.set_for(group.game_id, id, true))
    }

    others = group.standings().filter(row => not row.starts_with("Samir")).sorted()
    seen = Seen.of(jana.send(Server.handovers.proposal(guest, account)))
    jana.send(Server.handovers.confirm(guest, account, seen))
    if each(false, true) {
      kill()
      start([])
    }

    expect group.standings().sorted()
      == (others + ["Samir 2: 3 games, 1-1-1, 4 points, 1 goals"]).sorted()
    expect Group { ..group, game_id: first_game }.teams() == [["ann", "Samir 2"], ["bo", "cy"]]
    expect samir.send(Server.games.deals(first_game)).size == 1
    expect names(group.seen_by("bo").coming) == ["Samir 2"]
    expect samir.send(Server.friends.mine()) is none
    expect group.client("ann").send(Server.friends.mine()) is none
    expect group.client("bo").send(Server.friends.mine())?.name == "cy"
    lines = group.client("bo").send(Server.handovers.received_by(account))
    expect lines.map(it => (it.organizer.name, it.guest_name, "{time.date(it.at)}"))
      == [("jana", "Samir", "2027-03-26")]
    set_profile(samir, Profile { name: "Samir" })

    // These come from screens that are out of date.
    gone = "That person isn't in the group."
    expect jana.send(Server.attendance.set_for(group.game_id, guest, true)) fails e
      and e.message == gone
    expect group.client("ann").send(Server.friends.name(guest)) fails e and e.message == gone
    expect jana.send(Server.friends.set_for_guest(guest, account)) fails e and e.message == gone
    expect jana.send(Server.handovers.confirm(guest, account, seen)) fails e and e.message == gone
    expect jana.send(Server.people.set_disabled(guest, false)) fails e and e.kind is :not_found
  })
}

test "a handover is refused with the day of the earliest game that both have a side in" {
  play(() => {
    group = janas_group(["ann", "bo"])
    (jana, omar, umar) = (group.organizer, group.add_guest("Omar"), group.add_guest("Umar"))
    group.publish(:afresh)

    // Tomorrow's game is planned after Thursday's, which is then called off.
    var tomorrow = copy group
    tomorrow.game_id = plan(jana, fixture_on("2027-03-02"))
    for person in group.seen_by("ann").coming {
      jana.send(Server.attendance.set_for(tomorrow.game_id, person.id, true))
    }

    tomorrow.publish(:afresh)
    jana.send(Server.schedule.call_off(group.game_id, Seen.of(thursday())))
    before = jana.send(Server.games.overview())
    expect group.hand_over(umar, omar) fails e and e.message.contains("the game on 2027-03-02,")
    expect jana.send(Server.games.overview()) == before

    deal_without(tomorrow, umar)
    expect group.hand_over(umar, omar) fails e and e.message.contains("the game on 2027-03-04,")
    jana.send(Server.schedule.put_back_on(group.game_id))
    deal_without(group, umar)
    group.hand_over(umar, omar)
    expect names(jana.send(Server.players.everyone())) == ["Admin", "ann", "bo", "jana", "Omar"]
  })
}

fn deal_without(group: Group, id: Str) {
  group.organizer.send(Server.attendance.set_for(group.game_id, id, false))
  group.publish(:afresh)
}

test "only an organizer hands over, only a guest's games, and only to someone else" {
  play(() => {
    group = janas_group(["bo"])
    (jana, bo, omar) = (group.organizer, group.id_of("bo"), group.add_guest("Omar"))
    seen = Seen.of(jana.send(Server.handovers.proposal(omar, bo)))
    expect group.client("bo").send(Server.handovers.confirm(omar, bo, seen)) fails e
      and e.kind is :forbidden
    expect jana.send(Server.handovers.confirm(bo, omar, seen)) fails e
      and e.message == "That can only be done for a guest."
    expect jana.send(Server.handovers.confirm(omar, omar, seen)) fails e
      and e.message == "Choose someone other than the guest."
  })
}

test "a receiver is asked for the score that their side of guests couldn't confirm" {
  play(() => {
    var (group, lina) = guests_against_players()
    group.give("ann", 0, 2)
    group.clients["Lina 2"] = joined("Lina")
    group.hand_over(lina, group.id_of("Lina 2"))
    waiting = group.client("Lina 2").send(Server.games.overview()).needing_my_score
    expect waiting.map(it => it.id) == [group.game_id]

    group.give("Lina 2", 0, 2)
    expect group.standings()[..2]
      == ["Lina 2: 1 games, 1-0-0, 3 points, 2 goals", "Nour: 1 games, 1-0-0, 3 points, 2 goals"]
  })
}

test "friends whom a handover leaves on opposite sides stay there until the next full deal" {
  play(() => {
    var group = janas_group(["ann", "bo", "cy"])
    reza = group.add_guest("Reza")
    group.befriend_guest("cy", reza)
    group.publish(:afresh)
    group.clients["Reza 2"] = joined("Reza")
    group.befriend("ann", "Reza 2")
    group.hand_over(reza, group.id_of("Reza 2"))
    expect group.teams() == [["ann", "bo"], ["cy", "Reza 2"]] and group.seen_by("Reza 2").am_coming
    expect group.client("ann").send(Server.friends.mine())?.name == "Reza 2"
    expect group.client("Reza 2").send(Server.friends.mine())?.name == "ann"

    _ = group.add_guest("Late")
    group.publish(:latecomers)
    expect group.seen_by("ann").my_side != group.seen_by("Reza 2").my_side
    group.publish(:afresh)
    expect group.seen_by("ann").my_side == group.seen_by("Reza 2").my_side
  })
}

test "a later deal rates the receiver by the guest's games, from any season" {
  play(() => {
    var (group, samir) = samirs_first_game()
    wait(24h * 150)
    group = Group { organizer: signed_in("jana"), game_id: "" }
    group.game_id = plan(group.organizer, fixture_on("2027-08-05"))
    (sam, _, _) = (group.add_guest("Sam"), group.add_guest("Tam"), group.add_guest("Zed"))
    group.hand_over(samir, sam)
    group.publish(:afresh)

    // He counts as 3.00, and each of the other two as 1.50.
    strengths = group.organizer.send(Server.sides.strengths(group.game_id))
    expect (strengths.orange, strengths.blue) == (300, 300)
    expect group.teams() == [["Sam"], ["Tam", "Zed"]]
  })
}

test "a disabled guest keeps their points and can hand them over, but can't receive any" {
  play(() => {
    var (group, tam) = samirs_first_game()
    jana = copy group.organizer
    group.game_id = plan(jana, fixture_on("2027-03-11"))
    jana.send(Server.attendance.set_for(group.game_id, tam, true))
    other = group.add_guest("Omar")
    seen = Seen.of(jana.send(Server.handovers.proposal(other, tam)))
    group.rename_guest(tam, "Tam K")
    jana.send(Server.people.set_disabled(tam, true))
    expect names(group.seen_by("bo").coming) == ["Omar"]
    expect group.standings().has("Tam K: 1 games, 1-0-0, 3 points, 2 goals")
    expect jana.send(Server.handovers.confirm(other, tam, seen)) fails e
      and e.message == "That person isn't in the group."

    group.clients["ed"] = joined("ed")
    group.hand_over(tam, group.id_of("ed"))
    expect group.standings()[..2]
      == ["ann: 1 games, 1-0-0, 3 points, 2 goals", "ed: 1 games, 1-0-0, 3 points, 2 goals"]
    expect names(group.seen_by("bo").coming) == ["Omar"]
  })
}

test "if a guest is handed to two players at once, just one gets the games" {
  play(() => {
    var (group, samir) = samirs_first_game()
    (organizers, receivers) = ([copy group.organizer, signed_in("admin")], ["ed", "flo"])
    for name in receivers { group.clients[name] = joined(name) }
    confirming = receivers.map(name => {
      id = group.id_of(name)
      Server.handovers.confirm(
        samir,
        id,
        Seen.of(group.organizer.send(Server.handovers.proposal(samir, id))),
      )
    })

    replies =
      simulate(only: [], () => tasks.map_index(2, i => organizers[i].post_call(confirming[i])))
    expect replies.map(it => it.status()).sorted() == [200, 404]
    winner = if replies[0].status() == 200 { "ed" } else { "flo" }
    expect group.teams() == [["ann", winner], ["bo", "cy"]]
  })
}

// ## Through the page

// Opens the People screen, and goes as far as the question whether to hand over.
fn propose(group: Group, guest: Str, receiver: Str, browser: Str = "office") -> BrowserTab {
  office = group.organizer.open_tab("/people", browser)
  office.click("Manage {guest}")
  office.click("Hand over their games")
  office.type("Choose a player", receiver)
  office.press("enter")
  office
}

test "the organizer first sees both names, the games and the warnings, and a resend does no harm"
    with test_tabs {
  play(() => {
    var (group, samir) = samirs_first_game()
    side = if group.seen_by("ann").my_side == :orange { "Orange 3 : 1" } else { "Blue 1 : 3" }
    group.come_late(samir)
    _ = plan(group.organizer, fixture_on("2027-03-18"))
    _ = joined("Samir")
    office = propose(group, "Samir", "Samir 2")
    expect office.is_visible("Hand the games of the guest Samir to Samir 2?")
    expect office.texts(css(".handover li"))
      == ["Mar 4, 2027 {side}", "Mar 11, 2027 Ticked, with no side"]
    expect office.is_visible("This can't be undone.")
    expect office.screen().contains("Friends must name each other again.")

    office.set_network(each(:ok, :lost_reply(1)))
    office.click("Hand over")
    expect becomes_true(
      30s,
      () => office.is_visible(
        "The games have been handed over. Friends must name each other again."
      ),
    )
    expect not office.is_visible(css("dialog")) and not office.is_visible("Manage Samir")
    expect not office.screen().contains("isn't in the group")
    expect names(group.seen_by("ann").latecomers) == ["Samir 2"]
  })
}

test "a guest who has no games is handed over too" with test_tabs {
  play(() => {
    group = janas_pairs()
    group.organizer.send(Server.attendance.set_for(group.game_id, group.add_guest("Tam"), false))
    office = propose(group, "Tam", "ann")
    expect office.is_visible("This guest has no games.")
    office.click("Hand over")

    expect not group.organizer.send(Server.people.list()).any(it => it.name == "Tam")
    expect names(group.seen_by("ann").coming) == ["ann", "bo", "cy", "di"]
    expect group.standings().is_empty()
    expect group.client("ann")
        .open_tab("/standings/{group.id_of("ann")}")
        .texts(css(".handovers li"))
      == ["jana handed over the games of the guest Tam Mar 1, 2027, 10:00 AM"]
  })
}

test "the page gives the day of a shared game in the reader's language" with test_tabs {
  play(() => {
    group = janas_group(["ann", "bo"])
    _ = (group.add_guest("Omar"), group.add_guest("Umar"))
    group.publish(:afresh)
    office = propose(group, "Umar", "Omar")
    expect not office.is_visible(css("dialog form"))
    expect office.is_visible(
      "Both have a side in the game on Mar 4, 2027, so the games can't be handed over."
    )

    office.visit("/people?lang=de")
    office.reload()
    office.click("Umar verwalten")
    office.click("Spiele übertragen")
    office.type("Person wählen", "Omar")
    office.press("enter")
    expect office.has_text(css("dialog"), "Beide sind beim Spiel am 04.03.2027 in einem Team.")
  })
}

test "a handover is refused if the guest's games aren't those that the organizer saw"
    with test_tabs {
  play(() => {
    group = janas_group(["ann"])
    (samir, next_week) = (group.add_guest("Samir"), plan(group.organizer, fixture_on("2027-03-11")))
    office = propose(group, "Samir", "ann")
    office.set_network(:late_request(2s))
    office.click("Hand over")
    group.organizer.send(Server.attendance.set_for(next_week, samir, true))
    wait(10s)
    expect office.screen().contains("changed") and office.count(css(".handover li")) == 2
    expect names(group.seen_by("ann").coming) == ["ann", "Samir"]

    office.set_network(:ok)
    office.click("Hand over")
    expect names(seen_by(group.organizer, next_week).coming) == ["ann"]
  })
}

test "the organizer is told if the receiver is disabled while they decide" with test_tabs {
  play(() => {
    group = janas_group(["ann"])
    _ = group.add_guest("Samir")
    office = propose(group, "Samir", "ann")
    group.organizer.send(Server.people.set_disabled(group.id_of("ann"), true))
    wait(5s)
    expect office.has_text(css("dialog"), "That person isn't in the group.")
    office.click("Hand over")
    expect names(seen_by(group.organizer, group.game_id).coming) == ["Samir"]
  })
}

test "a receiver's page lists each handover for every player, and a guest's lines go along"
    with test_tabs {
  play(() => {
    var group = janas_group(["ann", "bo"])
    (omar, umar, zed) = (group.add_guest("Omar"), group.add_guest("Umar"), group.add_guest("Zed"))
    group.hand_over(umar, omar)
    group.hand_over(zed, group.id_of("ann"))
    bo = group.open_game("bo")
    bo.click("Omar")
    first = "jana handed over the games of the guest Umar Mar 1, 2027, 10:00 AM"
    expect bo.texts(css(".handovers li")) == [first]

    wait(5m)
    group.clients["Omar 2"] = joined("Omar")
    account = group.id_of("Omar 2")
    Group { ..group, organizer: signed_in("admin") }.hand_over(omar, account)
    for is_disabled in [true, false] {
      group.organizer.send(Server.people.set_disabled(account, is_disabled))
    }

    bo.visit("/standings/{account}?season={each(2026, 2030)}")
    expect bo.texts(css(".handovers li"))
      == [first, "Admin handed over the games of the guest Omar Mar 1, 2027, 10:05 AM"]

    bo.visit("/standings/{group.id_of("bo")}")
    expect bo.is_visible("No result yet") and not bo.is_visible(css(".handovers"))
  })
}

test "an invited player receives a guest's games, and keeps them and the line when invited again" {
  play(() => {
    (group, samir) = samirs_first_game()
    jana = group.organizer
    jana.send(Server.people.invite("Sam", "sam@example.com", :player))
    sam = jana.send(Server.people.list()).filter(it => it.is_invited)[0].id
    group.hand_over(samir, sam)
    jana.send(Server.people.invite("Sam", "sam@example.com", :player))
    expect group.standings().has("Sam: 1 games, 1-0-0, 3 points, 2 goals")
    expect jana.send(Server.handovers.received_by(sam)).map(it => it.guest_name) == ["Samir"]
  })
}

test "an invited player who is disabled receives nothing, even if they're invited again" {
  play(() => {
    group = janas_group([])
    (jana, samir) = (group.organizer, group.add_guest("Samir"))
    inviting = Server.people.invite("Sam", "sam@example.com", :player)
    jana.send(inviting)
    sam = jana.send(Server.people.list()).filter(it => it.is_invited)[0].id
    jana.send(Server.people.set_disabled(sam, true))
    _ = jana.post_call(inviting)
    expect jana.send(Server.people.list()).any(it => it.id == sam and it.is_disabled)
    expect group.hand_over(samir, sam) fails e and e.message == "That person isn't in the group."
  })
}
