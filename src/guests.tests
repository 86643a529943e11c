import calls { Seen }
import tasks
import test_tabs { css }
import server/scenarios { checkpoint, kill, start, wait }
import ./account { signed_in }
import ./attendance
import ./guests
import ./main { play }
import ./scenes { fixture_on, janas_group, kick_off, names, plan, seen_by, thursday }
import ./schedule

with scenarios

test "an organizer adds a guest once, even if the reply is lost, and no mail is sent"
    with test_tabs {
  play(() => {
    group = janas_group(["ann", "bo", "cy"])
    (office, since) = (group.open_office(), checkpoint())
    office.click("Add a guest")
    office.type("Their name", "Samir")
    office.type("Their languages, if known", "Arabic")
    office.set_network(:lost_reply(1))
    office.click("Add and tick")
    wait(30s)
    expect not office.is_visible("New guest") and office.is_visible("4 players are coming")
    expect since.outgoing_calls("MAIL").is_empty()

    bo = group.open_game("bo")
    expect bo.texts(css(".coming li > div")) == ["ann", "bo", "cy", "Samir Guest Arabic"]
    expect not bo.is_visible("Add a guest")
    expect group.client("bo")
        .send(Server.guests.add(group.game_id, Profile { name: "Omar" })) fails e
      and e.kind is :forbidden

    office.click("Add a guest")
    office.type("Their name", each("SAMIR", "ann", "Samir\u{200f} "))
    office.click("Add and tick")
    expect office.screen().contains("Someone already has that name. If it's the same person")
    expect names(group.seen_by("bo").coming) == ["ann", "bo", "cy", "Samir"]
  })
}

test "a guest stays in the group, and is ticked in later weeks" {
  play(() => {
    group = janas_group([])
    samir = group.add_guest("Samir")
    kill()
    start([])
    next_week = plan(group.organizer, fixture_on("2027-03-11"))
    expect seen_by(group.organizer, next_week).coming.is_empty()
    group.organizer.send(Server.attendance.set_for(next_week, samir, true))
    expect seen_by(group.organizer, next_week).coming.map(it => (it.name, it.is_guest))
      == [("Samir", true)]
  })
}

test "a guest can be added after the result, which they don't earn" {
  play(() => {
    group = kick_off()
    group.finish(1, 0)
    _ = group.add_guest("Samir")
    expect names(group.seen_by("ann").latecomers) == ["Samir"]
  })
}

test "no guest is added for a game that's called off" {
  play(() => {
    group = janas_group([])
    group.organizer.send(Server.schedule.call_off(group.game_id, Seen.of(thursday())))
    expect group.add_guest("Samir") fails e and e.message == "This game has been called off."
    expect names(group.organizer.send(Server.players.everyone())) == ["Admin", "jana"]
  })
}

test "if two organizers add the same guest at once, one is refused" {
  play(() => {
    group = janas_group([])
    organizers = [group.organizer, signed_in("admin")]
    adding = Server.guests.add(group.game_id, Profile { name: "Samir" })
    replies = simulate(only: [], () => tasks.map_index(2, i => organizers[i].post_call(adding)))
    expect replies.count(it => it.contains("Someone already has that name.")) == 1
    expect names(seen_by(group.organizer, group.game_id).coming) == ["Samir"]
  })
}
