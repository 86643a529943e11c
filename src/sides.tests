import calls { Edit }
import tasks
import test_tabs { BrowserTab, css }
import time
import server/backend { fake_user }
import server/scenarios { becomes_true, kill, start, wait }
import ../share/football { Score }
import ./account { joined, signed_in }
import ./attendance
import ./friends
import ./games
import ./game { Agreed }
import ./main { play }
import ./people { invited }
import ./player { Profile }
import ./scenes {
  Group, fixture_on, gather, history_on, janas_group, kick_off, names, seen_by, set_profile,
  sides_on, thursday, until_kickoff,
}
import ./schedule
import ./scores

with scenarios

test "everyone coming gets one side, mutual friends share theirs, and that outlasts a restart" {
  play(() => {
    group = gather(["ann", "bo", "cy", "di", "ed"])
    friend = each("bo", "cy", "di")
    group.befriend("ann", friend)
    group.tick("ed", false)
    expect group.seen_by("ann").orange.is_empty()

    group.publish(:afresh)
    kill()
    start([])
    shown = group.seen_by("ann")
    expect names(shown.orange + shown.blue).sorted() == ["ann", "bo", "cy", "di"]
    expect shown.orange.size == 2 and shown.my_side == group.seen_by(friend).my_side
  })
}

test "ticks leave published sides alone, and a latecomer joins their friend" {
  play(() => {
    group = gather(["ann", "bo", "cy", "di", "ed"])
    group.tick("ed", false)
    group.publish(:afresh)
    before = group.seen_by("ed")

    friend = each("ann", "bo", "cy")
    group.befriend("ed", friend)
    group.tick("ed", true)
    group.tick("di", false)
    waiting = group.seen_by("ed")
    expect (waiting.orange, waiting.blue) == (before.orange, before.blue)
    expect names(waiting.latecomers) == ["ed"]

    group.publish(:latecomers)
    after = group.seen_by("ed")
    expect after.my_side == group.seen_by(friend).my_side and after.latecomers.is_empty()
    expect before.orange.all(it => after.orange.has(it))
      and before.blue.all(it => after.blue.has(it))

    group.publish(:afresh)
    expect group.seen_by("di").my_side is none
  })
}

test "opponents who then name each other are brought together by the next deal" {
  play(() => {
    group = kick_off()
    group.befriend("ann", "cy")
    expect group.seen_by("ann").my_side != group.seen_by("cy").my_side
    group.publish(:afresh)
    expect group.seen_by("ann").my_side == group.seen_by("cy").my_side
  })
}

test "a game that's over can still get its first sides and its latecomers, but no new deal" {
  play(() => {
    group = gather(["ann", "bo", "cy"])
    wait(until_kickoff + 24h)
    group.publish(:afresh)
    admin = group.organizer.send(Server.players.me())
    group.organizer.send(Server.attendance.set_for(group.game_id, admin.id, true))
    expect not seen_by(group.organizer, group.game_id).allowed.has(:deal)

    group.publish(:latecomers)
    expect seen_by(group.organizer, group.game_id).my_side is not none
  })
}

test "a deal is refused if the players aren't those whom the organizer saw" {
  play(() => {
    group = gather(["ann", "bo", "cy", "di"])
    with_di = group.to_deal(:afresh)
    group.tick("di", false)
    without_di = group.to_deal(:afresh)
    (di_is_coming, ann_is_coming, stale) =
      each((true, true, without_di), (false, true, with_di), (true, false, without_di))
    group.tick("di", di_is_coming)
    group.tick("ann", ann_is_coming)
    expect group.organizer.send(Server.sides.publish(group.game_id, :afresh, stale)) fails e
      and e.message == "The players to be dealt have changed. Look again, and then confirm."
    expect group.seen_by("bo").orange.is_empty()
  })
}

test "a deal isn't refused for a new name or request, or a tick that was taken back and made again" {
  play(() => {
    group = gather(["ann", "bo", "cy", "di"])
    seen = group.to_deal(:afresh)
    group.tick("ann", false)
    group.tick("ann", true)
    group.befriend("bo", "di")
    set_profile(group.client("bo"), Profile { name: "zo" })
    group.organizer.send(Server.sides.publish(group.game_id, :afresh, seen))
    expect group.seen_by("bo").my_side == group.seen_by("di").my_side
  })
}

test "only an organizer deals, and only when there's something to deal" {
  play(() => {
    group = gather(["ann", "bo", "cy"])
    (ann, id) = (group.client("ann"), group.game_id)
    expect ann.send(Server.sides.publish(id, :afresh, group.to_deal(:afresh))) fails e
      and e.kind is :forbidden
    expect group.publish(:latecomers) fails e and e.message == "Nobody is waiting for a side."

    group.publish(:afresh)
    expect group.publish(:latecomers) fails e and e.message == "Nobody is waiting for a side."
    expect group.organizer.send(Server.schedule.delete(id, Seen.of(thursday()))) fails e
      and e.message.contains("can't be deleted")
    group.tick("cy", false)
    expect group.publish(:afresh) fails e
      and e.message == "It takes at least three players to deal sides."
  })
}

test "neither a player nor an organizer who has been disabled can publish any deal" {
  play(() => {
    (group, kind) = (gather(["ann", "bo", "cy"]), each(DealKind.afresh, DealKind.latecomers))
    group.publish(:afresh)
    (former, former_id) = invited("olga", :organizer)
    group.organizer.send(Server.people.set_disabled(former_id, true))
    group.organizer.send(Server.attendance.set_mine(group.game_id, true))

    publishing = Server.sides.publish(group.game_id, kind, group.to_deal(kind))
    expect group.client("ann").send(publishing) fails e and e.kind is :forbidden
    expect former.send(publishing) fails e and e.kind is :signed_out
    group.organizer.send(publishing)
  })
}

test "of a new deal and a score that are sent at once, exactly one is saved" {
  play(() => {
    group = kick_off()
    group.tick("di", false)
    sheet = group.seen_by("ann").scoresheet
    publishing = Server.sides.publish(group.game_id, :afresh, group.to_deal(:afresh))
    scoring = Server.scores.give(group.game_id, Seen.of(sheet), group.score(1, 0))
    organizers_turn = each(0, 1)
    replies = simulate(only: [], () => tasks.map_index(2, turn => {
      if turn == organizers_turn {
        group.organizer.post_call(publishing)
      } else {
        group.client("ann").post_call(scoring)
      }
    }))

    after = group.seen_by("ann").scoresheet
    if after.reported is none {
      expect after.sides.size == 3 and replies[1 - organizers_turn].contains("have just changed")
    } else {
      expect after.sides == sheet.sides and replies[organizers_turn].contains("has a score")
    }
  })
}

// Ann and Bo have named each other, and are among 24 who are coming.
fn crowd() -> Group {
  group = gather(["ann", "bo"])
  group.befriend("ann", "bo")
  group.add_invited(22)
  group
}

// If they did, a player could work out the deal, and test a guess at who are friends.
test "two servers that show their players the same facts don't deal the same sides" {
  var oranges = List<List<Text>>()
  for _ in 0..2 {
    play(() => {
      group = crowd()
      group.publish(:afresh)
      oranges.push(names(group.seen_by("ann").orange))
    })
  }

  expect oranges[0] != oranges[1]
}

test "dealing again gives the same sides if nothing has changed, even after a restart" {
  play(() => {
    group = crowd()
    group.publish(:afresh)
    orange = group.seen_by("ann").orange
    kill()
    start([])
    group.publish(:afresh)
    expect group.seen_by("ann").orange == orange
  })
}

// Ann plays Bo, this many days after the first game.
fn duel(day: Int, score: Score?) -> Game {
  kickoff = Moment.epoch() + 24h * day
  var saved = Game { fixture: thursday(), kickoff }
  saved.fixture.day = time.date(kickoff)
  (saved.sides["ann"], saved.sides["bo"]) = (Side.orange, Side.blue)
  saved.agreed =
    score.map(it => Agreed { score: it, reporter_id: "ann", confirmer_id: "bo", final_at: kickoff })
  saved
}

test "a deal counts every earlier result, from any season, and no later one" {
  (win, draw) = (Score { orange: 1, blue: 0 }, Score { orange: 1, blue: 1 })
  db = state.with_games([duel(0, win), duel(800, draw), duel(801, none), duel(803, win)])
  rated = facts(db, duel(802, none), :afresh).ratings
  expect ["ann", "bo", "new"].map(id => rated.for_player(id)) == [200, 50, 125]
}

// ## Through the page

test "the organizer sees who will be dealt, and nobody sees any sides until they confirm"
    with test_tabs {
  play(() => {
    group = gather(["ann", "bo", "cy", "di"])
    group.befriend("ann", "di")
    (office, ann) = (group.open_office(), group.open_game("ann"))
    office.click("Deal the sides")
    expect office.texts(css(".deal li")) == ["ann", "bo", "cy", "di"]
    expect not office.is_visible(css(".pitch"))
    office.click("Cancel")
    wait(5s)
    expect not office.is_visible(css(".pitch"))
    expect not ann.is_visible(css(".pitch")) and not ann.is_visible("Deal the sides")

    office.click("Deal the sides")
    office.click("Deal and publish")
    is_ann_orange = office.texts(css(".orange .name")) == ["ann", "di"]
    (ours, theirs) = if is_ann_orange { ("Orange", "Blue") } else { ("Blue", "Orange") }
    expect becomes_true(5s, () => ann.is_visible("Your side: {ours}"))
    expect ann.texts(css(".{ours.lower_ascii()} .name")) == ["ann", "di"]
    expect ann.texts(css(".{theirs.lower_ascii()} .name")) == ["bo", "cy"]
    expect ann.texts(css(".pitch h3")) == ["Orange · 2 players", "Blue · 2 players"]
    expect ann.texts(css(".pitch .me")) == ["ann"]
  })
}

test "the page shows who has dropped out and who is waiting, until they're added" with test_tabs {
  play(() => {
    group = gather(["ann", "bo", "cy", "di"])
    group.tick("di", false)
    group.publish(:afresh)
    group.tick("di", true)
    group.tick("bo", false)

    office = group.open_office()
    expect office.texts(css(".pitch .away .name")) == ["bo"]
    expect office.is_visible("Waiting for the organizer to give them a side: di")
    office.click("Add latecomers")
    office.click("Deal and publish")
    expect office.texts(css(".pitch .name")).sorted() == ["ann", "bo", "cy", "di"]
    expect not office.screen().lower_ascii().contains("waiting")
  })
}

test "last week's winners are split up, and newcomers count as average" with test_tabs {
  play(() => {
    var group = kick_off()
    group.finish(3, 0)
    group.kick_off_on("2027-03-05")
    group.finish(1, 1)
    group.client("bo").send(Server.friends.clear())  // Ann's request no longer binds him.
    group.plan_next(each("2027-03-11", "2027-03-18", "2027-03-25"))
    for name in ["ed", "flo"] {
      group.clients[name] = joined(name)
      group.tick(name, true)
    }

    // Each side has a winner at 2.00, a loser at 0.50 and a newcomer at 1.25.
    group.publish(:afresh)
    office = group.open_office()
    expect office.texts(css(".strengths p")) == List.filled(2, Text("3.75 points per game in all"))
  })
}

test "friends stay together even if that makes the sides uneven, which the organizer sees"
    with test_tabs {
  play(() => {
    var group = kick_off()
    group.finish(3, 0)
    group.plan_next("2027-03-11")
    group.publish(:afresh)
    office = group.open_office()
    (winners, losers) = if office.texts(css(".orange .name")) == ["ann", "bo"] {
      (0, 1)
    } else {
      (1, 0)
    }

    strengths = office.texts(css(".strengths p"))
    expect strengths[winners].starts_with("6.00") and strengths[losers].starts_with("0.00")
  })
}

test "only organizers see the strengths, which count those on a side who are coming"
    with test_tabs {
  play(() => {
    group = gather(["ann", "bo", "cy", "di"])
    office = group.open_office()
    expect not office.is_visible(css(".strengths"))

    group.publish(:afresh)
    wait(5s)
    expect office.texts(css(".strengths p")) == List.filled(2, Text("3.00 points per game in all"))

    group.tick(group.seen_by("ann").blue[0].name, false)
    group.organizer.send(Server.attendance.set_mine(group.game_id, true))
    wait(5s)
    expect office.texts(css(".strengths > div"))
      == ["Orange 3.00 points per game in all", "Blue 1.50 points per game in all"]

    ann = group.open_game("ann")
    expect ann.is_visible(css(".pitch")) and not ann.is_visible(css(".strengths"))
    expect group.client("ann").send(Server.sides.strengths(group.game_id)) fails e
      and e.kind is :forbidden
  })
}

// ## A game's history

// It's 9:00 by the browser's clock, and 10:00 in Leipzig.
const first_deal = "Full deal by jana Mar 1, 2027, 10:00 AM"

test "a deal is listed for every player, and one that's canceled isn't" with test_tabs {
  play(() => {
    group = janas_group()
    group.befriend("ann", "di")
    (office, bo) = (group.open_office(), group.open_game("bo"))
    office.click("Deal the sides")
    office.click("Cancel")
    wait(5s)
    expect not bo.is_visible(css(".deals")) and not office.is_visible(css(".deals"))

    office.click("Deal the sides")
    office.click("Deal and publish")
    wait(5s)
    expect sides_on(bo).sorted() == [["ann", "di"], ["bo", "cy"]] and history_on(bo) == [first_deal]
  })
}

test "a player can see that there has been a deal, even if it left the sides as they were"
    with test_tabs {
  play(() => {
    group = janas_group()
    group.publish(:afresh)
    wait(1m)
    (office, bo, before) = (group.open_office(), group.open_game("bo"), group.seen_by("bo"))
    office.click("Deal again")
    office.click("Deal and publish")
    wait(5s)
    expect group.seen_by("bo") == before
    expect history_on(bo) == [first_deal, "Full deal by jana Mar 1, 2027, 10:01 AM"]
  })
}

test "adding latecomers is refused and isn't listed, until the organizer has seen them all"
    with test_tabs {
  play(() => {
    var group = janas_group()
    for name in ["ed", "flo"] { group.clients[name] = joined(name) }
    group.publish(:afresh)
    wait(1m)
    (office, bo, before) = (group.open_office(), group.open_game("bo"), group.seen_by("bo"))
    group.tick("ed", true)
    wait(2s)
    office.click("Add latecomers")
    expect office.texts(css(".deal li")) == ["ed"]

    // Her page has heard of Flo by the time that she confirms, or else only the server has.
    if each(true, false) {
      group.tick("flo", true)
      wait(2s)
      office.click("Deal and publish")
    } else {
      office.set_network(:late_request(2s))
      office.click("Deal and publish")
      group.tick("flo", true)
    }

    wait(5s)
    expect history_on(bo) == [first_deal] and group.seen_by("ed").my_side is none
    expect office.screen().contains("changed") and office.texts(css(".deal li")) == ["ed", "flo"]

    office.click("Deal and publish")
    wait(2s)
    after = group.seen_by("bo")
    expect history_on(bo) == [first_deal, "Latecomers added by jana Mar 1, 2027, 10:01 AM"]
    expect after.orange.size == 3 and before.orange.all(it => after.orange.has(it))
    expect after.blue.size == 3 and before.blue.all(it => after.blue.has(it))
  })
}

test "the list stays when a game is called off and moved, and outlasts a restart" with test_tabs {
  play(() => {
    group = janas_group()
    (jana, id) = (group.organizer, group.game_id)
    group.publish(:afresh)
    wait(1m)
    group.publish(:afresh)
    _ = group.add_guest("Tam")
    group.publish(:latecomers)

    jana.send(Server.schedule.call_off(id, Seen.of(thursday())))
    expect jana.send(Server.schedule.delete(id, Seen.of(thursday()))) fails e
      and e.message.contains("can't be deleted")
    expect group.history().size == 3
    jana.send(Server.schedule.put_back_on(id))
    _ = jana.send(Server.schedule.change(id, Edit.of(thursday(), fixture_on("2027-03-05"))))
    kill()
    start([])
    bo = group.open_game("bo")
    expect bo.title() == "Friday, Mar 5"
    expect history_on(bo) == [
      first_deal,
      "Full deal by jana Mar 1, 2027, 10:01 AM",
      "Latecomers added by jana Mar 1, 2027, 10:01 AM",
    ]
  })
}

test "a deal follows requests that are made while it's being confirmed, and a resend isn't listed"
    with test_tabs {
  play(() => {
    group = janas_group()
    office = group.open_office()
    office.click("Deal the sides")
    group.befriend("di", "bo")
    wait(2s)
    office.set_network(each(:lost_reply(1), :repeat(5s)))
    office.click("Deal and publish")
    if each(false, true) {
      kill()
      start([])
    }

    wait(30s)
    expect not office.is_visible("Who will be dealt")
    expect sides_on(office).sorted() == [["ann", "cy"], ["bo", "di"]] and group.history().size == 1
  })
}

test "if two organizers deal at once, both full deals are listed, but latecomers are added once" {
  play(() => {
    group = janas_group()
    group.publish(:afresh)
    group.organizer.send(Server.attendance.set_mine(group.game_id, true))
    (kind, accepted) = each((DealKind.afresh, 2), (DealKind.latecomers, 1))
    publishing = Server.sides.publish(group.game_id, kind, group.to_deal(kind))
    (organizers, dealers) = ([group.organizer, signed_in("admin")], ["jana", "Admin"])
    replies = simulate(only: [], () => tasks.map_index(2, i => organizers[i].post_call(publishing)))

    added = group.history()[1..]
    expect added.size == accepted
    for i, reply in replies {
      expect added.any(it => it.dealer.name == dealers[i]) == (reply.status() == 200)
    }
  })
}

test "a dealer who borrows a name, or who is disabled, is still listed as themselves" {
  play(() => {
    group = janas_group()
    jana = group.organizer
    set_profile(jana, Profile { name: "olga" })
    group.publish(:afresh)
    set_profile(jana, Profile { name: "jana" })
    signed_in("admin").send(Server.people.set_disabled(jana.send(Server.players.me()).id, true))
    expect group.history().map(it => it.dealer.name) == ["jana"]
  })
}

// No scene can save such a game any more. state.tests gives one its first entry.
test "a game that was dealt before there was a list opens with its sides, and no entries" {
  var db = state.with_games([duel(1, none)])
  players.add(edit db, "ann", Profile { name: "Ann" })
  players.add(edit db, "bo", Profile { name: "Bo" })
  shown = games.one(fake_user("bo"), db, Moment.epoch(), "0")
  expect (names(shown.orange), names(shown.blue)) == (["Ann"], ["Bo"])
  expect games.deals(fake_user("bo"), db, "0").is_empty()
}
