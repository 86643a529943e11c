import calls { Seen }
import time
import server/access_test { Customer }
import server/scenarios { TestClient, anonymous, wait }
import server/two_worlds
import ./account { joined, signed_in }
import ./friends
import ./game { Fixture }
import ./main { play }
import ./people { invited }
import ./scenes { Group, gather, plan, thursday }
import ./scores

// This fails if a user can see or change what's another's, or use what's only for staff. It finds
// each export by itself. What the whole group is meant to share is listed here.
test "each route keeps users apart" with scenarios {
  set_time_limit(5m)
  access_test.run(play, set_up_users, [
    :shared("/_calls/account/join"),
    :shared("/_calls/reset/*"),
    :shared("/_calls/games/*"),
    :shared("/_calls/standings/*"),
    :shared_input("/_calls/friends/name", "friend_id"),
    :shared("/_calls/players/everyone"),
    :shared("/_calls/attendance/set_mine"),
  ])
}

// The test above lets a `:shared` route send anything. This one plays a scene twice, changing only
// a secret, and fails if any route then sends an outsider something different.
test "only organizers can tell what a player's email address is" with scenarios {
  set_time_limit(5m)
  two_worlds.run(play, worlds => {
    (admin, (bo, _)) = (signed_in("admin"), invited("bo"))
    _ = worlds.secretly_either(
      owner: admin,
      outsiders: [bo, anonymous()],
      () => admin.post_call(Server.people.invite("Ann", "ann@example.com", :player)),
      () => admin.post_call(Server.people.invite("Ann", "amy@example.com", :player)),
    )
  })
}

test "nobody can tell that Ann has named Bo, not even Bo or whoever deals" with scenarios {
  set_time_limit(5m)
  two_worlds.run(play, worlds => {
    group = gather(["ann", "bo", "cy", "di"])
    (ann, naming) = (group.client("ann"), Server.friends.name(group.id_of("bo")))
    _ = worlds.secretly(
      owner: ann,
      outsiders: [group.client("bo"), group.organizer, anonymous()],
      () => ann.post_call(naming),
    )
    group.publish(:afresh)
  })
}

test "Bo can't tell whether Ann has named him back, before the sides are out" with scenarios {
  set_time_limit(5m)
  two_worlds.run(play, worlds => {
    group = gather(["ann", "bo", "cy"])
    (ann, bo, naming) =
      (group.client("ann"), group.client("bo"), Server.friends.name(group.id_of("bo")))
    bo.send(Server.friends.name(group.id_of("ann")))
    _ = worlds.secretly(
      owner: ann,
      outsiders: [bo, group.client("cy")],
      () => ann.post_call(naming),
    )
  })
}

// List what a lower role may use after `except`, so that a route that's added later is refused too.
const only_for_admins = """
  /_calls/people/* except /_calls/people/list /_calls/people/invite /_calls/people/withdraw
  /_calls/people/set_disabled
  """

// This is called for each of two users, on one server. If the test can't make an export work, it
// prints a line to add here, and a release waits for that.
fn set_up_users(name: Str) -> Customer {
  (user, signed_out, admin) = (joined(name), joined("old-{name}"), signed_in("admin"))
  expect signed_out.post("/_calls/sign_out", "").status() == 204
  ((clerk, _), (leaver, leaver_id)) =
    (invited("clerk-{name}", :organizer), invited("left-{name}", :organizer))
  _ = plan(admin, Fixture { ..thursday(), place: "Pitch {name}" })
  report_a_game(admin, [copy user, copy clerk, copy leaver])
  Customer {
    people: [user],
    staff: [copy admin, copy clerk],  // They may see every user's data.
    staff_only: [
      "/_calls/people/*", "/_calls/schedule/*", "/_calls/sides/*", "/_calls/attendance/set_for",
    ],
    refused: [(signed_out, "/_calls/players/me"), (clerk, only_for_admins)],
    leavers: [(leaver, admin.new_call(Server.people.set_disabled(leaver_id, true)))],
  }
}

// Plays a game at once, and leaves the first player's score waiting to be confirmed.
fn report_a_game(organizer: TestClient, clients: [TestClient]) {
  soon_in_leipzig = Clock.now() + 1h + 10s
  fixture = Fixture {
    day: time.date(soon_in_leipzig),
    starts: time.time_of_day(soon_in_leipzig),
    place: "Rabet",
  }

  var group = Group { game_id: plan(organizer, fixture), organizer }
  for i, name in ["ann", "bo", "cy"] {
    group.clients[name] = clients[i]
    group.tick(name, true)
  }

  group.publish(:afresh)
  wait(10s)
  group.give("ann", 1, 0)
  clients[0].send(Server.scores.withdraw(group.game_id, Seen.of(group.seen_by("ann").scoresheet)))
  group.give("ann", 2, 0)
}
