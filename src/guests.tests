import calls { Edit, Seen }
import tasks
import test_tabs { css }
import server/scenarios { checkpoint, kill, start, wait }
import ./account { signed_in }
import ./attendance
import ./guests
import ./main { play }
import ./people
import ./scenes { fixture_on, janas_group, kick_off, names, plan, seen_by, thursday }
import ./schedule

with scenarios

test "an organizer adds a guest once, even if the reply is lost, and no mail is sent"
    with test_tabs {
  play(() => {
    group = janas_group(["ann", "bo", "cy"])
    (office, since) = (group.open_office(), checkpoint())
    office.click("Add a guest")
    office.type("Their name", "Samir")
    office.type("Their languages, if known", "Arabic")
    office.set_network(:lost_reply(1))
    office.click("Add and tick")
    wait(30s)
    expect not office.is_visible("New guest") and office.is_visible("4 players are coming")
    expect since.outgoing_calls("MAIL").is_empty()

    bo = group.open_game("bo")
    expect bo.texts(css(".coming li > div")) == ["ann", "bo", "cy", "Samir Guest Arabic"]
    expect not bo.is_visible("Add a guest")
    expect group.client("bo")
        .send(Server.guests.add(group.game_id, Profile { name: "Omar" })) fails e
      and e.kind is :forbidden

    office.click("Add a guest")
    office.type("Their name", each("SAMIR", "ann", "Samir\u{200f} "))
    office.click("Add and tick")
    expect office.screen().contains("Someone already has that name. If it's the same person")
    expect names(group.seen_by("bo").coming) == ["ann", "bo", "cy", "Samir"]
  })
}

test "a guest stays in the group, and is ticked in later weeks" {
  play(() => {
    group = janas_group([])
    samir = group.add_guest("Samir")
    kill()
    start([])
    next_week = plan(group.organizer, fixture_on("2027-03-11"))
    expect seen_by(group.organizer, next_week).coming.is_empty()
    group.organizer.send(Server.attendance.set_for(next_week, samir, true))
    expect seen_by(group.organizer, next_week).coming.map(it => (it.name, it.is_guest))
      == [("Samir", true)]
  })
}

test "a guest can be added after the result, which they don't earn" {
  play(() => {
    group = kick_off()
    group.finish(1, 0)
    _ = group.add_guest("Samir")
    expect names(group.seen_by("ann").latecomers) == ["Samir"]
  })
}

test "no guest is added for a game that's called off" {
  play(() => {
    group = janas_group([])
    group.organizer.send(Server.schedule.call_off(group.game_id, Seen.of(thursday())))
    expect group.add_guest("Samir") fails e and e.message == "This game has been called off."
    expect names(group.organizer.send(Server.players.everyone())) == ["Admin", "jana"]
  })
}

test "if two organizers add the same guest at once, one is refused" {
  play(() => {
    group = janas_group([])
    organizers = [group.organizer, signed_in("admin")]
    adding = Server.guests.add(group.game_id, Profile { name: "Samir" })
    replies = simulate(only: [], () => tasks.map_index(2, i => organizers[i].post_call(adding)))
    expect replies.count(it => it.contains("Someone already has that name.")) == 1
    expect names(seen_by(group.organizer, group.game_id).coming) == ["Samir"]
  })
}

// ## On the People screen

test "an organizer changes a guest's name and languages, but not to someone else's name"
    with test_tabs {
  play(() => {
    group = janas_group(["ann"])
    _ = group.add_guest("Tam")
    office = group.organizer.open_tab("/people")
    expect office.texts(css("tbody .badge")) == ["Guest"]
    office.click("Manage Tam")
    office.click("Change name or languages")
    office.type(css("dialog input[required]"), "Ann")
    office.click("Save")
    expect office.is_visible("Someone already has that name. Add an initial or a nickname.")

    office.type(css("dialog input[required]"), "Tam K")
    office.type("Their languages, if known", "Tigrinya")
    office.click("Save")
    expect office.is_visible("Manage Tam K") and not office.is_visible(css("dialog"))
    expect group.open_game("ann").texts(css(".coming li > div")) == ["ann", "Tam K Guest Tigrinya"]
  })
}

test "a disabled guest is unticked and stays disabled when renamed, until they're enabled"
    with test_tabs {
  play(() => {
    group = janas_group(["ann"])
    (jana, tam) = (group.organizer, group.add_guest("Tam"))
    office = jana.open_tab("/people")
    office.click("Manage Tam")
    office.click("Disable")
    expect names(group.seen_by("ann").coming) == ["ann"]
    _ = jana.send(
      Server.guests.change_profile(tam, Edit.of(Profile { name: "Tam" }, Profile { name: "Tam K" }))
    )
    expect jana.send(Server.attendance.set_for(group.game_id, tam, true)) fails e
      and e.kind is :invalid

    // As with any player, the name is free meanwhile.
    _ = group.add_guest("Tam K")
    jana.send(Server.people.set_disabled(tam, false))
    jana.send(Server.attendance.set_for(group.game_id, tam, true))
    expect group.seen_by("ann").coming.filter(it => it.is_guest).map(it => it.name)
      == ["Tam K", "Tam K 2"]
  })
}

test "only an organizer changes a guest, who gets no role, and an account isn't changed that way"
    with test_tabs {
  play(() => {
    group = janas_group(["ann"])
    (ann, admin, tam) = (group.client("ann"), signed_in("admin"), group.add_guest("Tam"))
    renaming = Edit.of(Profile { name: "Tam" }, Profile { name: "Zed" })
    expect ann.send(Server.guests.change_profile(tam, renaming)) fails e and e.kind is :forbidden
    expect ann.send(Server.people.set_disabled(tam, true)) fails e and e.kind is :forbidden
    expect admin.send(Server.people.set_role(tam, :organizer)) fails e and e.kind is :not_found
    expect admin.send(Server.people.withdraw(tam)) fails e and e.kind is :not_found

    office = admin.open_tab("/people")
    office.click("Manage Tam")
    expect not office.is_visible("Change role to Organizer")

    anns = Edit.of(Profile { name: "ann" }, Profile { name: "Zed" })
    expect admin.send(Server.guests.change_profile(group.id_of("ann"), anns)) fails e
      and e.message == "That can only be done for a guest."
  })
}
