import calls { Edit, Seen }
import test_tabs
import time
import server/access_test { Customer }
import server/scenarios { TestClient, anonymous, checkpoint, wait }
import server/two_worlds
import ../share/football { Score }
import ./account { joined, mailed_code, signed_in }
import ./friends
import ./game { Fixture }
import ./main { play }
import ./people { invited }
import ./reset
import ./scenes { Group, fixture_on, gather, janas_group, plan, thursday, until_kickoff }
import ./schedule { Series }
import ./scores
import ./sides { DealKind }
import ./attendance

// This fails if a user can see or change what's another's, or use what's only for staff. It finds
// each export by itself. What the whole group is meant to share is listed here.
test "each route keeps users apart" with scenarios {
  set_time_limit(5m)
  access_test.run(play, set_up_users, [
    :shared("/_calls/account/join"),
    :shared("/_calls/reset/*"),
    :shared("/_calls/games/*"),
    :shared("/_calls/standings/*"),
    :shared("/_calls/handovers/received_by"),
    :shared_input("/_calls/friends/name", "friend_id"),
    :shared("/_calls/players/everyone"),
    :shared("/_calls/attendance/set_mine"),
  ])
}

// The test above lets a `:shared` route send anything. This one plays a scene twice, changing only
// a secret, and fails if any route then sends an outsider something different.
test "only organizers can tell what a player's email address is" with scenarios {
  set_time_limit(5m)
  two_worlds.run(play, worlds => {
    (admin, (bo, _)) = (signed_in("admin"), invited("bo"))
    _ = worlds.secretly_either(
      owner: admin,
      outsiders: [bo, anonymous()],
      () => admin.post_call(Server.people.invite("Ann", "ann@example.com", :player)),
      () => admin.post_call(Server.people.invite("Ann", "amy@example.com", :player)),
    )
    var group = gather(["cy", "di"])
    group.clients["bo"] = bo
    group.tick("bo", true)
    try_everything_else(group, :afresh, [bo, anonymous()])
  })
}

test "nobody can tell that Ann has named Bo, not even Bo or whoever deals" with scenarios {
  set_time_limit(5m)
  two_worlds.run(play, worlds => {
    group = gather(["ann", "bo", "cy", "di"])
    (ann, naming) = (group.client("ann"), Server.friends.name(group.id_of("bo")))
    _ = worlds.secretly(
      owner: ann,
      outsiders: [group.client("bo"), group.organizer, anonymous()],
      () => ann.post_call(naming),
    )
    try_everything_else(group, :afresh, [group.client("bo"), anonymous()])
  })
}

test "nobody can tell whether Ann has named Bo or Cy" with scenarios {
  set_time_limit(5m)
  two_worlds.run(play, worlds => {
    group = gather(["ann", "bo", "cy", "di"])
    (ann, bo) = (group.client("ann"), group.client("bo"))
    (bo_id, cy_id) = (group.id_of("bo"), group.id_of("cy"))
    bo.send(Server.friends.name(cy_id))
    _ = worlds.secretly_either(
      owner: ann,
      outsiders: [bo, group.organizer],
      () => ann.post_call(Server.friends.name(bo_id)),
      () => ann.post_call(Server.friends.name(cy_id)),
    )
    try_everything_else(group, :afresh, [bo])
  })
}

test "once the sides are out, nobody can tell which side a latecomer's friend is on"
    with scenarios {
  set_time_limit(5m)
  two_worlds.run(play, worlds => {
    group = gather(["ann", "bo", "cy", "di"])
    group.tick("ann", false)
    group.befriend("cy", "di")
    group.publish(:afresh)
    group.tick("ann", true)
    group.tick("di", false)
    (ann, bo_id, di_id) = (group.client("ann"), group.id_of("bo"), group.id_of("di"))
    _ = worlds.secretly_either(
      owner: ann,
      outsiders: [group.client("bo"), group.organizer],
      () => ann.post_call(Server.friends.name(bo_id)),
      () => ann.post_call(Server.friends.name(di_id)),
    )
    try_everything_else(group, :latecomers, [group.client("bo")])
  })
}

test "Bo can't tell that Ann has named him back once they have sides, even as latecomers are added"
    with scenarios {
  set_time_limit(5m)
  two_worlds.run(play, worlds => {
    group = gather(["ann", "bo", "cy", "di"])
    group.tick("di", false)
    group.befriend("bo", "cy")
    group.publish(:afresh)
    (ann, bo, naming) =
      (group.client("ann"), group.client("bo"), Server.friends.name(group.id_of("bo")))
    bo.send(Server.friends.name(group.id_of("ann")))
    _ = worlds.secretly(owner: ann, outsiders: [bo], () => ann.post_call(naming))
    group.tick("di", true)
    try_everything_else(group, :latecomers, [bo])
  })
}

test "Bo can't tell whether Ann has named him back, before the sides are out" with scenarios {
  set_time_limit(5m)
  two_worlds.run(play, worlds => {
    // This week's game has begun, so that they can give scores. Next week's has no sides yet.
    group = gather(["ann", "bo", "cy"])
    group.publish(:afresh)
    wait(until_kickoff)
    var next_week = copy group
    next_week.plan_next("2027-03-11")

    (ann, bo, naming) =
      (group.client("ann"), group.client("bo"), Server.friends.name(group.id_of("bo")))
    bo.send(Server.friends.name(group.id_of("ann")))
    _ = worlds.secretly(
      owner: ann,
      outsiders: [bo, group.client("cy")],
      () => ann.post_call(naming),
    )
    try_scoring(group, [bo, group.client("cy")])
    try_resetting(bo)
  })
}

test "the warning that Cy has left doesn't tell Ann whether he had named her" with scenarios {
  set_time_limit(5m)
  two_worlds.run(play, worlds => {
    group = gather(["ann", "bo", "cy", "di"])
    (ann, cy, cy_id) = (group.client("ann"), group.client("cy"), group.id_of("cy"))
    ann.send(Server.friends.name(cy_id))
    naming = Server.friends.name(group.id_of("ann"))
    _ = worlds.secretly(owner: cy, outsiders: [ann], () => cy.post_call(naming))
    _ = cy.send(Server.friends.mine())
    group.organizer.send(Server.people.set_disabled(cy_id, true))
    expect ann.send(Server.friends.mine())?.has_left == true
    try_everything_else(group, :afresh, [ann])
  })
}

// Jana is an organizer, and is one of the twelve who are coming.
fn twelve_with_jana() -> Group {
  var group = gather(["ali", "bo", "dina"])
  group.clients["jana"] = invited("jana", :organizer).0
  group.tick("jana", true)
  group.add_invited(8)
  group
}

// Jana names each of the others in turn, presses "Deal the sides" and cancels. This returns all
// that her browser is sent.
fn probe(group: Group, browser: Str) -> List<Text> {
  jana = group.client("jana")
  jana.send(Server.friends.clear())
  office = jana.open_tab("/games/{group.game_id}", browser)
  for person in group.seen_by("jana").coming {
    if person.name == "jana" { continue }
    jana.send(Server.friends.name(person.id))
    wait(1s)
    office.click("Deal the sides")
    office.click("Cancel")
  }

  replies = office.received_text().lines().map(without_session_tag)
  office.close()
  replies.sorted()  // A screen's queries are answered in any order.
}

// Each live update begins with a tag that differs from one browser to the next.
fn without_session_tag(reply: Str) -> Text {
  (_, update) = reply.cut_text(".\u{1e}")
  Text(update else reply)
}

test "an organizer who names each player in turn, and cancels each deal, learns of no request"
    with scenarios, test_tabs {
  set_time_limit(5m)
  play(() => {
    group = twelve_with_jana()
    with_no_requests = probe(group, "first")
    expect with_no_requests.any(reply => reply.contains("dina"))
    expect probe(group, "second") == with_no_requests

    group.client("dina").send(Server.friends.name(group.id_of("jana")))
    expect probe(group, "third") == with_no_requests
    group.befriend("ali", "bo")
    expect probe(group, "fourth") == with_no_requests
  })
}

// The sides that a deal publishes may tell, so the test doesn't get to make up one of those.
test "an organizer who publishes no sides can't tell that two players have named each other"
    with scenarios {
  set_time_limit(5m)
  friend_name = each("bo", "jana")
  two_worlds.run(play, except: ["POST /_calls/sides/publish"], worlds => {
    (played, group) = janas_two_weeks()
    (ann, jana) = (group.client("ann"), group.client("jana"))
    naming = Server.friends.name(group.id_of(friend_name))
    group.client(friend_name).send(Server.friends.name(group.id_of("ann")))
    _ = worlds.secretly(owner: ann, outsiders: [jana], () => ann.post_call(naming))
    try_all_but_dealing(played, group)
  })
}

// The test needs an owner who can tell the worlds apart, so the admin also names a friend of their
// own.
test "nobody can tell whether a guest has a request, even by replacing or clearing it"
    with scenarios {
  set_time_limit(5m)
  is_cleared = each(false, true)
  two_worlds.run(play, except: ["POST /_calls/sides/publish"], worlds => {
    (played, group) = janas_two_weeks()
    (admin, jana, ann) = (group.organizer, group.client("jana"), group.client("ann"))
    (samir, ann_id) = (group.add_guest("Samir"), group.id_of("ann"))
    ann.send(Server.friends.name(samir))
    _ = worlds.secretly(owner: admin, outsiders: [jana, ann], () => {
      admin.send(Server.friends.set_for_guest(samir, ann_id))
      admin.post_call(Server.friends.name(ann_id))
    })

    _ = jana.post_call(Server.friends.set_for_guest(samir, if is_cleared { none } else { ann_id }))
    try_all_but_dealing(played, group)
  })
}

test "an organizer who hands over a guest's games can't tell whom that parts, or what it forgets"
    with scenarios {
  set_time_limit(5m)
  names_the_guest = each(false, true)
  two_worlds.run(play, except: ["POST /_calls/sides/publish"], worlds => {
    var (played, group) = janas_two_weeks()
    reza = group.add_guest("Reza")
    group.befriend_guest("bo", reza)
    group.publish(:afresh)
    group.clients["Reza 2"] = joined("Reza")
    (ann, account) = (group.client("ann"), group.id_of("Reza 2"))
    group.client("Reza 2").send(Server.friends.name(group.id_of("ann")))

    naming = Server.friends.name(if names_the_guest { reza } else { account })
    _ = worlds.secretly(owner: ann, outsiders: [group.client("jana")], () => ann.post_call(naming))
    _ = ann.send(Server.friends.mine())
    Group { ..group, organizer: group.client("jana") }.hand_over(reza, account)
    try_all_but_dealing(played, group)
  })
}

// Jana clears the guest's request, and this returns all that her browser and Bo's are sent.
fn watch_clearing(group: Group, browser: Str) -> List<List<Text>> {
  office = group.organizer.open_tab("/people", browser)
  bo = group.client("bo").open_tab("/games/{group.game_id}", "{browser} phone")
  office.click("Manage Samir")
  office.click("Name their friend")
  office.click("Clear any request")
  wait(5s)
  [office, bo].map(tab => {
    replies = tab.received_text().lines().map(without_session_tag)
    tab.close()
    replies.sorted()
  })
}

test "clearing a guest's request sends open pages the same, whether or not there was one"
    with scenarios, test_tabs {
  play(() => {
    group = janas_group()
    samir = group.add_guest("Samir")
    with_no_request = watch_clearing(group, "first")
    expect with_no_request.all(replies => replies.any(it => it.contains("Samir")))
    group.befriend_guest("ann", samir)
    expect watch_clearing(group, "second") == with_no_request
  })
}

// Jana is an organizer. This week's game has begun, so that she can give scores, and next week's
// has no sides yet.
fn janas_two_weeks() -> (Group, Group) {
  var played = gather(["ann", "bo"])
  played.clients["jana"] = invited("jana", :organizer).0
  played.tick("jana", true)
  played.publish(:afresh)
  wait(until_kickoff)
  var group = copy played
  group.plan_next("2027-03-18")
  (played, group)
}

fn try_all_but_dealing(played: Group, group: Group) {
  jana = group.client("jana")
  _ = jana.post_call(Server.sides.publish(group.game_id, :afresh, Seen.of(Set<Text>())))
  _ = jana.post_call(Server.sides.publish(group.game_id, :latecomers, group.to_deal(:afresh)))
  try_scheduling(jana, [])
  try_scoring(played, [jana])
  try_taking_off(Group { ..played, organizer: jana }, [])
  try_withdrawing_an_invitation(jana)
  janas = Group { ..group, organizer: jana }
  janas.hand_over(janas.add_guest("Spare"), janas.add_guest("Other spare"))
}

// two_worlds can't make up the calls below, since their arguments have to agree with saved data.
// The others try each one before whoever may make it, so that their refusals are compared too.
fn try_everything_else(group: Group, kind: DealKind, others: [TestClient]) {
  try_scheduling(group.organizer, others)
  publishing = Server.sides.publish(group.game_id, kind, group.to_deal(kind))
  for client in others { _ = client.post_call(publishing) }
  group.organizer.send(publishing)

  wait(until_kickoff)
  try_scoring(group, others)
  try_scoring(group, [group.organizer])
  try_taking_off(group, others)
  try_resetting(others[0])
}

fn try_scheduling(organizer: TestClient, others: [TestClient]) {
  fixture = fixture_on("2027-03-11")
  id = plan(organizer, fixture)
  for client in others + [copy organizer] {
    _ = client.post_call(Server.schedule.add(Series { first: fixture }))
    _ = client.post_call(Server.schedule.change(id, Edit.of(fixture, fixture)))
    _ = client.post_call(Server.schedule.call_off(id, Seen.of(fixture)))
    _ = client.post_call(Server.schedule.put_back_on(id))
    _ = client.post_call(Server.schedule.delete(id, Seen.of(fixture)))
  }
}

fn try_scoring(group: Group, clients: [TestClient]) {
  for client in clients {
    seen = Seen.of(group.seen_by("bo").scoresheet)
    _ = client.post_call(Server.scores.give(group.game_id, seen, Score { orange: 1, blue: 0 }))
    _ = client.post_call(
      Server.scores.withdraw(group.game_id, Seen.of(group.seen_by("bo").scoresheet))
    )
  }
}

fn try_taking_off(group: Group, others: [TestClient]) {
  taking_off = Server.sides.take_off(group.game_id, untick_from_larger_side(group))
  for client in others { _ = client.post_call(taking_off) }
  group.organizer.send(taking_off)
}

// Returns the id of a player who can then be taken off.
fn untick_from_larger_side(group: Group) -> Text {
  shown = group.seen_by("bo")
  team = if shown.orange.size > shown.blue.size { shown.orange } else { shown.blue }
  group.organizer.send(Server.attendance.set_for(group.game_id, team[0].id, false))
  team[0].id
}

fn try_withdrawing_an_invitation(organizer: TestClient) {
  organizer.send(Server.people.invite("Eve", "eve@example.com", :player))
  for account in organizer.send(Server.people.list()) {
    if account.is_invited { organizer.send(Server.people.withdraw(account.id)) }
  }
}

// This is for a spare account, since a new password signs its owner out.
fn try_resetting(client: TestClient) {
  (_, since) = (joined("spare"), checkpoint())
  client.send(Server.reset.send_link("spare@example.com"))
  client.send(Server.reset.set_password(mailed_code("spare", since), "another-password"))
}

// List what a lower role may use after `except`, so that a route that's added later is refused too.
const only_for_admins = """
  /_calls/people/* except /_calls/people/list /_calls/people/invite /_calls/people/withdraw
  /_calls/people/set_disabled
  """

// This is called for each of two users, on one server. If the test can't make an export work, it
// prints a line to add here, and a release waits for that.
fn set_up_users(name: Str) -> Customer {
  (user, signed_out, admin) = (joined(name), joined("old-{name}"), signed_in("admin"))
  expect signed_out.post("/_calls/sign_out", "").status() == 204
  ((clerk, _), (leaver, leaver_id)) =
    (invited("clerk-{name}", :organizer), invited("left-{name}", :organizer))

  // The test copies these calls. One that it made up might disable the leaver too early.
  (_, spare_id) = invited("spare-{name}")
  for is_disabled in [true, false] {
    admin.send(Server.people.set_disabled(spare_id, is_disabled))
  }

  _ = plan(admin, Fixture { ..thursday(), place: "Pitch {name}" })
  clients = [copy user, copy clerk, copy leaver]
  report_a_game(admin, clients)

  // These have no score, so one can be dealt again, and the other has a latecomer to add.
  _ = deal_a_game(admin, clients, Fixture { ..thursday(), place: "Park {name}" })
  late = deal_a_game(admin, clients, Fixture { ..thursday(), place: "Yard {name}" })
  admin.send(Server.attendance.set_mine(late.game_id, true))
  late.publish(:latecomers)
  short = deal_a_game(admin, clients, Fixture { ..thursday(), place: "Field {name}" })
  short.take_off(untick_from_larger_side(short))
  Customer {
    people: [user],
    staff: [copy admin, copy clerk],  // They may see every user's data.
    staff_only: [
      "/_calls/people/*", "/_calls/schedule/*", "/_calls/sides/*", "/_calls/attendance/set_for",
      "/_calls/guests/*", "/_calls/handovers/proposal", "/_calls/handovers/confirm",
      "/_calls/friends/set_for_guest",
    ],
    refused: [(signed_out, "/_calls/players/me"), (clerk, only_for_admins)],
    leavers: [(leaver, admin.new_call(Server.people.set_disabled(leaver_id, true)))],
  }
}

fn deal_a_game(organizer: TestClient, clients: [TestClient], fixture: Fixture) -> Group {
  var group = Group { game_id: plan(organizer, fixture), organizer }
  for i, name in ["ann", "bo", "cy"] {
    group.clients[name] = clients[i]
    group.tick(name, true)
  }

  group.publish(:afresh)
  group
}

// Plays a game at once, and leaves the first player's score waiting to be confirmed.
fn report_a_game(organizer: TestClient, clients: [TestClient]) {
  soon_in_leipzig = Clock.now() + 1h + 10s
  fixture = Fixture {
    day: time.date(soon_in_leipzig),
    starts: time.time_of_day(soon_in_leipzig),
    place: "Rabet",
  }

  group = deal_a_game(organizer, clients, fixture)
  wait(10s)
  group.give("ann", 1, 0)
  clients[0].send(Server.scores.withdraw(group.game_id, Seen.of(group.seen_by("ann").scoresheet)))
  group.give("ann", 2, 0)
}
