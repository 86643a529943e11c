import calls { Edit }
import server/scenarios { kill, start, wait }
import ./account { joined }
import ./attendance
import ./friends
import ./games
import ./guests { come_late, guests_against_players, samirs_first_game }
import ./handovers
import ./main { play }
import ./people
import ./player { Profile }
import ./scenes { Group, fixture_on, janas_group, names, plan, seen_by, thursday }
import ./schedule

with scenarios

pub fn hand_over(group: Group, guest_id: Str, receiver_id: Str) {
  seen = Seen.of(group.organizer.send(Server.handovers.proposal(guest_id, receiver_id)))
  group.organizer.send(Server.handovers.confirm(guest_id, receiver_id, seen))
}

fn wait_for_kickoff(day: Str) { wait(fixture_on(day).day.start_of_day() + 17h - Clock.now()) }

test "a guest who joins gets their games, even final ones, and nobody else's change" {
  play(() => {
    var (group, guest) = samirs_first_game()
    (jana, first_game) = (copy group.organizer, copy group.game_id)
    come_late(edit group, guest)
    group.publish(:latecomers)
    wait_for_kickoff("2027-03-11")
    group.finish(2, 2)

    // He plays a third game with his account, beside Ann, and they lose.
    group.clients["Samir 2"] = joined("Samir")
    (samir, account) = (copy group.client("Samir 2"), group.id_of("Samir 2"))
    group.game_id = plan(jana, fixture_on("2027-03-18"))
    for name in ["ann", "bo", "cy", "Samir 2"] { group.tick(name, true) }
    group.befriend("bo", "cy")
    group.publish(:afresh)
    wait_for_kickoff("2027-03-18")
    group.finish(0, 1)

    wait(24h * 8)
    group.game_id = plan(jana, fixture_on("2027-04-01"))
    for id in [guest, account] {
      jana.send(Server.attendance.set_for(group.game_id, id, true))
    }

    others = group.standings().filter(row => not row.starts_with("Samir")).sorted()
    seen = Seen.of(jana.send(Server.handovers.proposal(guest, account)))
    jana.send(Server.handovers.confirm(guest, account, seen))
    if each(false, true) {
      kill()
      start([])
    }

    expect group.standings().sorted()
      == (others + ["Samir 2: 3 games, 1-1-1, 4 points, 1 goals"]).sorted()
    expect Group { ..group, game_id: first_game }.teams() == [["ann", "Samir 2"], ["bo", "cy"]]
    expect samir.send(Server.games.deals(first_game)).size == 1
    expect names(group.seen_by("bo").coming) == ["Samir 2"]
    expect samir.send(Server.friends.mine()) is none
    expect group.client("ann").send(Server.friends.mine()) is none
    expect group.client("bo").send(Server.friends.mine())?.name == "cy"
    renaming = Edit.of(Profile { name: "Samir 2" }, Profile { name: "Samir" })
    expect samir.send(Server.players.change_profile(renaming)).name == "Samir"

    // These come from screens that are out of date.
    gone = "That person isn't in the group."
    expect jana.send(Server.attendance.set_for(group.game_id, guest, true)) fails e
      and e.message == gone
    expect group.client("ann").send(Server.friends.name(guest)) fails e and e.message == gone
    expect jana.send(Server.friends.set_for_guest(guest, account)) fails e and e.message == gone
    expect jana.send(Server.handovers.confirm(guest, account, seen)) fails e and e.message == gone
    expect jana.send(Server.people.set_disabled(guest, false)) fails e and e.kind is :not_found
  })
}

test "a handover is refused with the day of the earliest game that both have a side in" {
  play(() => {
    group = janas_group(["ann", "bo"])
    (jana, omar, umar) = (group.organizer, group.add_guest("Omar"), group.add_guest("Umar"))
    group.publish(:afresh)

    // Tomorrow's game is planned after Thursday's, which is then called off.
    var tomorrow = copy group
    tomorrow.game_id = plan(jana, fixture_on("2027-03-02"))
    for person in group.seen_by("ann").coming {
      jana.send(Server.attendance.set_for(tomorrow.game_id, person.id, true))
    }

    tomorrow.publish(:afresh)
    jana.send(Server.schedule.call_off(group.game_id, Seen.of(thursday())))
    before = jana.send(Server.games.overview())
    expect hand_over(group, umar, omar) fails e and e.message.contains("the game on 2027-03-02,")
    expect jana.send(Server.games.overview()) == before

    deal_without(tomorrow, umar)
    expect hand_over(group, umar, omar) fails e and e.message.contains("the game on 2027-03-04,")
    jana.send(Server.schedule.put_back_on(group.game_id))
    deal_without(group, umar)
    hand_over(group, umar, omar)
    expect names(jana.send(Server.players.everyone())) == ["Admin", "ann", "bo", "jana", "Omar"]
  })
}

fn deal_without(group: Group, id: Str) {
  group.organizer.send(Server.attendance.set_for(group.game_id, id, false))
  group.publish(:afresh)
}

test "only an organizer hands over, only a guest's games, and only to someone else" {
  play(() => {
    group = janas_group(["bo"])
    (jana, bo, omar) = (group.organizer, group.id_of("bo"), group.add_guest("Omar"))
    seen = Seen.of(jana.send(Server.handovers.proposal(omar, bo)))
    expect group.client("bo").send(Server.handovers.confirm(omar, bo, seen)) fails e
      and e.kind is :forbidden
    expect jana.send(Server.handovers.confirm(bo, omar, seen)) fails e
      and e.message == "That can only be done for a guest."
    expect jana.send(Server.handovers.confirm(omar, omar, seen)) fails e
      and e.message == "Choose someone other than the guest."
  })
}

test "a receiver is asked for the score that their side of guests couldn't confirm" {
  play(() => {
    var (group, lina) = guests_against_players()
    group.give("ann", 0, 2)
    group.clients["Lina 2"] = joined("Lina")
    hand_over(group, lina, group.id_of("Lina 2"))
    waiting = group.client("Lina 2").send(Server.games.overview()).needing_my_score
    expect waiting.map(it => it.id) == [group.game_id]

    group.give("Lina 2", 0, 2)
    expect group.standings()[..2]
      == ["Lina 2: 1 games, 1-0-0, 3 points, 2 goals", "Nour: 1 games, 1-0-0, 3 points, 2 goals"]
  })
}

test "a disabled guest keeps their points and can hand them over, but can't receive any" {
  play(() => {
    var (group, tam) = samirs_first_game()
    jana = copy group.organizer
    group.game_id = plan(jana, fixture_on("2027-03-11"))
    jana.send(Server.attendance.set_for(group.game_id, tam, true))
    other = group.add_guest("Omar")
    seen = Seen.of(jana.send(Server.handovers.proposal(other, tam)))
    _ = jana.send(
      Server.guests.change_profile(
        tam,
        Edit.of(Profile { name: "Samir" }, Profile { name: "Tam K" }),
      )
    )
    jana.send(Server.people.set_disabled(tam, true))
    expect names(group.seen_by("bo").coming) == ["Omar"]
    expect group.standings().has("Tam K: 1 games, 1-0-0, 3 points, 2 goals")
    expect jana.send(Server.handovers.confirm(other, tam, seen)) fails e
      and e.message == "That person isn't in the group."

    group.clients["ed"] = joined("ed")
    hand_over(group, tam, group.id_of("ed"))
    expect group.standings()[..2]
      == ["ann: 1 games, 1-0-0, 3 points, 2 goals", "ed: 1 games, 1-0-0, 3 points, 2 goals"]
    expect names(group.seen_by("bo").coming) == ["Omar"]
  })
}
