import calls { Edit, Seen }
import tasks
import test_tabs { BrowserTab, css }
import server/scenarios { checkpoint, kill, start, wait }
import ./account { joined, signed_in }
import ./attendance
import ./friends
import ./guests
import ./main { play }
import ./people
import ./scenes {
  Group, fixture_on, janas_group, guests_against_players, kick_off, names, plan, renaming,
  samirs_first_game, seen_by, thursday,
}
import ./schedule
import ./sides

with scenarios

test "an organizer adds a guest once, even if the reply is lost, and no mail is sent"
    with test_tabs {
  play(() => {
    group = janas_group(["ann", "bo", "cy"])
    (office, since) = (group.open_office(), checkpoint())
    office.click("Add a guest")
    office.type("Their name", "Samir")
    office.type("Their languages, if known", "Arabic")
    office.set_network(:lost_reply(1))
    office.click("Add and tick")
    wait(30s)
    expect not office.is_visible("New guest") and office.is_visible("4 players are coming")
    expect since.outgoing_calls("MAIL").is_empty()

    bo = group.open_game("bo")
    expect bo.texts(css(".coming li > div")) == ["ann", "bo", "cy", "Samir Guest Arabic"]
    expect not bo.is_visible("Add a guest")
    expect group.client("bo")
        .send(Server.guests.add(group.game_id, Profile { name: "Omar" })) fails e
      and e.kind is :forbidden

    office.click("Add a guest")
    office.type("Their name", each("SAMIR", "ann", "Samir\u{200f} "))
    office.click("Add and tick")
    expect office.screen().contains("Someone already has that name. If it's the same person")
    expect names(group.seen_by("bo").coming) == ["ann", "bo", "cy", "Samir"]
  })
}

test "a guest stays in the group, and is ticked in later weeks" {
  play(() => {
    group = janas_group([])
    samir = group.add_guest("Samir")
    kill()
    start([])
    next_week = plan(group.organizer, fixture_on("2027-03-11"))
    expect seen_by(group.organizer, next_week).coming.is_empty()
    group.organizer.send(Server.attendance.set_for(next_week, samir, true))
    expect seen_by(group.organizer, next_week).coming.map(it => (it.name, it.is_guest))
      == [("Samir", true)]
  })
}

test "a guest can be added after the result, which they don't earn" {
  play(() => {
    group = kick_off()
    group.finish(1, 0)
    _ = group.add_guest("Samir")
    expect names(group.seen_by("ann").latecomers) == ["Samir"]
  })
}

test "no guest is added for a game that's called off" {
  play(() => {
    group = janas_group([])
    group.organizer.send(Server.schedule.call_off(group.game_id, Seen.of(thursday())))
    expect group.add_guest("Samir") fails e and e.message == "This game has been called off."
    expect names(group.organizer.send(Server.players.everyone())) == ["Admin", "jana"]
  })
}

test "if two organizers add the same guest at once, one is refused" {
  play(() => {
    group = janas_group([])
    organizers = [group.organizer, signed_in("admin")]
    adding = Server.guests.add(group.game_id, Profile { name: "Samir" })
    replies = simulate(only: [], () => tasks.map_index(2, i => organizers[i].post_call(adding)))
    expect replies.count(it => it.contains("Someone already has that name.")) == 1
    expect names(seen_by(group.organizer, group.game_id).coming) == ["Samir"]
  })
}

// ## On the People screen

test "an organizer changes a guest's name and languages, but not to someone else's name"
    with test_tabs {
  play(() => {
    group = janas_group(["ann"])
    _ = group.add_guest("Tam")
    office = group.organizer.open_tab("/people")
    expect office.texts(css("tbody .badge")) == ["Guest"]
    office.click("Manage Tam")
    office.click("Change name or languages")
    office.type(css("dialog input[required]"), "Ann")
    office.click("Save")
    expect office.is_visible("Someone already has that name. Add an initial or a nickname.")

    office.type(css("dialog input[required]"), "Tam K")
    office.type("Their languages, if known", "Tigrinya")
    office.click("Save")
    expect office.is_visible("Manage Tam K") and not office.is_visible(css("dialog"))
    expect group.open_game("ann").texts(css(".coming li > div")) == ["ann", "Tam K Guest Tigrinya"]
  })
}

test "a disabled guest is unticked and stays disabled when renamed, until they're enabled"
    with test_tabs {
  play(() => {
    group = janas_group(["ann"])
    (jana, tam) = (group.organizer, group.add_guest("Tam"))
    office = jana.open_tab("/people")
    office.click("Manage Tam")
    office.click("Disable")
    expect names(group.seen_by("ann").coming) == ["ann"]
    group.rename_guest(tam, "Tam K")
    expect jana.send(Server.attendance.set_for(group.game_id, tam, true)) fails e
      and e.kind is :invalid

    // As with any player, the name is free meanwhile.
    _ = group.add_guest("Tam K")
    jana.send(Server.people.set_disabled(tam, false))
    jana.send(Server.attendance.set_for(group.game_id, tam, true))
    expect group.seen_by("ann").coming.filter(it => it.is_guest).map(it => it.name)
      == ["Tam K", "Tam K 2"]
  })
}

test "only an organizer changes a guest, who gets no role, and an account isn't changed that way"
    with test_tabs {
  play(() => {
    group = janas_group(["ann"])
    (ann, admin, tam) = (group.client("ann"), signed_in("admin"), group.add_guest("Tam"))
    expect ann.send(Server.guests.change_profile(tam, renaming("Tam", "Zed"))) fails e
      and e.kind is :forbidden
    expect ann.send(Server.people.set_disabled(tam, true)) fails e and e.kind is :forbidden
    expect admin.send(Server.people.set_role(tam, :organizer)) fails e and e.kind is :not_found
    expect admin.send(Server.people.withdraw(tam)) fails e and e.kind is :not_found

    office = admin.open_tab("/people")
    office.click("Manage Tam")
    expect not office.is_visible("Change role to Organizer")

    anns = renaming("ann", "Zed")
    expect admin.send(Server.guests.change_profile(group.id_of("ann"), anns)) fails e
      and e.message == "That can only be done for a guest."
  })
}

// ## A guest's friend

test "an organizer enters a guest's friend, and is shown no sign of it afterwards" with test_tabs {
  play(() => {
    group = janas_group(["ann", "bo", "cy"])
    samir = group.add_guest("Samir")
    office = group.organizer.open_tab("/people")
    before = screens_about_samir(group, office)
    office.type("Name a friend", "ann")
    office.press("enter")
    office.click("Save")
    expect office.is_visible("Saved. It won't be shown again.")
    expect screens_about_samir(group, office) == before

    group.client("ann").send(Server.friends.name(samir))
    expect screens_about_samir(group, office) == before
    group.publish(:afresh)
    expect group.teams() == [["ann", "Samir"], ["bo", "cy"]]
  })
}

// This reloads the page, and leaves the dialog for his friend open.
fn screens_about_samir(group: Group, office: BrowserTab) -> List<Text> {
  office.reload()
  var screens = List<Text>()
  for path in ["/", "/games/{group.game_id}", "/people"] {
    office.visit(path)
    screens.push(office.screen())
  }

  office.click("Manage Samir")
  office.click("Name their friend")
  screens + [office.screen(), office.value("Name a friend")]
}

test "nobody enters a request for an account or an invitation, and no player for a guest" {
  play(() => {
    group = janas_group(["ann", "bo"])
    (jana, ann_id, samir) = (group.organizer, group.id_of("ann"), group.add_guest("Samir"))
    group.add_invited(1)
    friend: Text? = each(some(ann_id), none)
    for person in group.seen_by("ann").coming.filter(it => not it.is_guest) {
      expect jana.send(Server.friends.set_for_guest(person.id, friend)) fails e
        and e.message == "That can only be done for a guest."
    }

    expect group.client("ann").send(Server.friends.set_for_guest(samir, friend)) fails e
      and e.kind is :forbidden
    expect jana.send(Server.friends.set_for_guest(samir, samir)) fails e
      and e.message == "Choose someone other than the guest."
    expect jana.send(Server.friends.set_for_guest(samir, "nobody")) fails e
      and e.message == "That person isn't in the group."
  })
}

test "a guest is ranked and rated, and joins their friend as a latecomer unless that's cleared"
    with test_tabs {
  play(() => {
    var (group, samir) = samirs_first_game()
    expect group.standings().has("Samir: 1 games, 1-0-0, 3 points, 2 goals")

    group.come_late(samir)
    (is_cleared, beside, anns, others) = each((false, "ann", 600, 150), (true, "di", 300, 450))
    if is_cleared {
      office = group.organizer.open_tab("/people")
      office.click("Manage Samir")
      office.click("Name their friend")
      office.click("Clear any request")
    }

    group.publish(:latecomers)
    shown = group.seen_by(beside)
    expect shown.scoresheet.sides.get(samir) == shown.my_side
    strengths = group.organizer.send(Server.sides.strengths(group.game_id))
    is_ann_orange = group.seen_by("ann").my_side == :orange
    expect (strengths.orange, strengths.blue)
      == if is_ann_orange { (anns, others) } else { (others, anns) }
  })
}

test "a guest's new request takes the place of the old one" {
  play(() => {
    group = janas_group(["ann", "bo", "cy"])
    (samir, friend) = (group.add_guest("Samir"), each("bo", "cy"))
    group.befriend_guest("ann", samir)
    group.befriend_guest(friend, samir)
    group.publish(:afresh)
    expect group.teams()[1] == [friend, "Samir"]
  })
}

// ## Scores

test "a side of guests has nobody to confirm, not even the organizer, so the score waits"
    with test_tabs {
  play(() => {
    var (group, _) = guests_against_players()
    expect group.teams() == [["ann", "bo"], ["Lina", "Nour"]]
    theirs = if group.seen_by("ann").my_side == :orange { "Blue" } else { "Orange" }
    expect group.open_game("bo").texts(css(".only-guests"))
      == ["{theirs} has only guests, so it has nobody to confirm the score. The score waits."]

    group.give("ann", 0, 2)
    group.clients["jana"] = group.organizer
    expect group.give("jana", 0, 2) fails e and e.kind is :forbidden
    expect group.standings().is_empty()
  })
}

test "a side with one account among its guests has somebody to confirm" with test_tabs {
  play(() => {
    (group, _) = samirs_first_game()
    bo = group.open_game("bo")
    expect bo.is_visible(css(".pitch")) and not bo.is_visible(css(".only-guests"))
  })
}
