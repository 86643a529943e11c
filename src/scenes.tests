// What the scenes share, apart from signing people in, which account.tests and people.tests do.
// Each scene starts on Monday 1 March 2027, at 10:00 in Leipzig.
import calls { Edit, Seen }
import test_tabs { BrowserTab, css }
import time
import server/scenarios { TestClient, wait }
import ../share/football { Goals, Score }
import ./account { joined, signed_in }
import ./attendance
import ./friends
import ./game { Fixture }
import ./games { ShownEntry, ShownGame }
import ./guests
import ./handovers
import ./people { invited }
import ./naming { Name }
import ./player { Profile }
import ./players { Person }
import ./schedule { Series }
import ./scores
import ./sides { DealKind }
import ./standings
import ./tally { Tally }

// ## Games and people

pub fn fixture_on(day: Str, starts: Str = "18:00") -> Fixture {
  Fixture {
    day: time.Date.parse(day) else panic("not a date"),
    starts: time.TimeOfDay.parse(starts) else panic("not a time"),
    place: "Rabet",
  }
}

pub fn thursday() -> Fixture { fixture_on("2027-03-04") }

// How long it is from a scene's start to Thursday's game.
pub const until_kickoff = 80h

// Waits until 18:00 in Leipzig, which is 17:00 UTC. In summer time, this waits an hour longer.
pub fn wait_for_kickoff(day: Str) { wait(fixture_on(day).day.start_of_day() + 17h - Clock.now()) }

// Schedules one game, and returns its id.
pub fn plan(organizer: TestClient, fixture: Fixture) -> Text {
  organizer.send(Server.schedule.add(Series { first: fixture }))[0]
}

pub fn seen_by(client: TestClient, id: Str) -> ShownGame { client.send(Server.games.one(id)) }

pub fn names(people: [Person]) -> List<Text> { people.map(it => it.name) }

pub fn set_profile(client: TestClient, profile: Profile) {
  was = client.send(Server.players.my_profile())
  saved = client.send(Server.players.change_profile(Edit.of(was, profile)))
  expect saved == profile
}

pub fn renaming(from: Name, to: Name) -> Edit<Profile> {
  Edit.of(Profile { name: from }, Profile { name: to })
}

// ## What a game's page shows

// The names on the orange side, and those on the blue.
pub fn sides_on(tab: BrowserTab) -> List<List<Text>> {
  [tab.texts(css(".orange .name")), tab.texts(css(".blue .name"))]
}

pub fn history_on(tab: BrowserTab) -> List<Text> { tab.texts(css(".deals li")) }

// ## A group

// Thursday's game, with its organizer and its players.
pub data Group { organizer: TestClient, game_id: Text, clients: Map<Text, TestClient> = Map() }

// Has these players join, and tick that they're coming.
pub fn gather(player_names: [Str]) -> Group {
  organizer = signed_in("admin")
  var group = Group { game_id: plan(organizer, thursday()), organizer }
  for name in player_names {
    group.clients[name] = joined(name)
    group.tick(name, true)
  }

  group
}

// The same, with Jana as the organizer.
pub fn janas_group(player_names: [Str] = ["ann", "bo", "cy", "di"]) -> Group {
  Group { ..gather(player_names), organizer: invited("jana", :organizer).0 }
}

pub fn Group.client(self, name: Str) -> TestClient { @clients[name] }
pub fn Group.id_of(self, name: Str) -> Text { @clients[name].send(Server.players.me()).id }
pub fn Group.seen_by(self, name: Str) -> ShownGame { seen_by(@clients[name], @game_id) }

pub fn Group.open_game(self, name: Str) -> BrowserTab {
  @clients[name].open_tab("/games/{@game_id}")
}

pub fn Group.open_office(self) -> BrowserTab { @organizer.open_tab("/games/{@game_id}") }

pub fn Group.tick(self, name: Str, is_coming: Bool) {
  @clients[name].send(Server.attendance.set_mine(@game_id, is_coming))
}

// Has the organizer invite someone, and returns their id.
pub fn Group.invite(self, name: Name, email: Str) -> Text {
  @organizer.send(Server.people.invite(name, email, :player))
  @organizer.send(Server.people.list()).filter(it => it.email == email)[0].id
}

// Has the organizer invite more players, and tick them. They never sign in.
pub fn Group.add_invited(self, count: Int) {
  for i in 0..count {
    name = Name.of("invited{i}") else panic("that's a name")
    @organizer.send(Server.people.invite(name, "{name}@example.com", :player))
  }

  for person in @organizer.send(Server.players.everyone()) {
    if person.name.starts_with("invited") {
      @organizer.send(Server.attendance.set_for(@game_id, person.id, true))
    }
  }
}

// Has two players name each other.
pub fn Group.befriend(self, first: Str, second: Str) {
  @clients[first].send(Server.friends.name(@id_of(second)))
  @clients[second].send(Server.friends.name(@id_of(first)))
}

// The names on the two sides, whichever colors they have.
pub fn Group.teams(self) -> List<List<Text>> {
  shown = seen_by(@organizer, @game_id)
  [names(shown.orange), names(shown.blue)].sorted_by(team => team.join(" ").lower_ascii())
}

// The game's history, as Bo is sent it.
pub fn Group.history(self) -> List<ShownEntry> { @clients["bo"].send(Server.games.deals(@game_id)) }

// Each row of the standings, with its games, wins, draws, losses, points and goal difference.
pub fn Group.standings(self) -> List<Text> {
  @organizer.send(Server.standings.for_season(none)).rows.map(row => {
    Tally { won, drawn, lost, points, goal_difference } = row.tally
    "{row.name}: {row.played} games, {won}-{drawn}-{lost}, {points} points, {goal_difference} goals"
  })
}

// ## Playing a game

// Whom the organizer's page would now say that this deal is for.
pub fn Group.to_deal(self, kind: DealKind) -> Seen<Set<Text>> {
  shown = seen_by(@organizer, @game_id)
  people = if kind is :afresh { shown.coming } else { shown.latecomers }
  Seen.of(Set.of(people.map(it => it.id)))
}

pub fn Group.publish(self, kind: DealKind) {
  @organizer.send(Server.sides.publish(@game_id, kind, @to_deal(kind)))
}

pub fn Group.take_off(self, player_id: Str) {
  @organizer.send(Server.sides.take_off(@game_id, player_id))
}

// Any deal of these puts Ann and Bo against Cy and Di.
pub fn two_pairs() -> Group {
  group = gather(["ann", "bo", "cy", "di"])
  group.befriend("ann", "bo")
  group
}

// The same, with Jana as the organizer.
pub fn janas_pairs() -> Group {
  group = janas_group()
  group.befriend("ann", "bo")
  group
}

// The admin has dealt the two pairs, and their game has begun.
pub fn kick_off() -> Group {
  group = two_pairs()
  group.publish(:afresh)
  wait(until_kickoff)
  group
}

// Scenes give Ann's side's goals first, whichever color she's dealt.
pub fn Group.score(self, anns: Goals, others: Goals) -> Score {
  if @seen_by("ann").my_side == :blue {
    Score { orange: others, blue: anns }
  } else {
    Score { orange: anns, blue: others }
  }
}

pub fn Group.give(self, name: Str, anns: Goals, others: Goals) {
  seen = Seen.of(@seen_by(name).scoresheet)
  @clients[name].send(Server.scores.give(@game_id, seen, @score(anns, others)))
}

pub fn Group.finish(self, anns: Goals, others: Goals) {
  shown = @seen_by("ann")
  opponents = if shown.my_side == :blue { shown.orange } else { shown.blue }
  @give("ann", anns, others)
  @give(opponents[0].name, anns, others)
}

// Plans another game, to which the same players are coming.
pub fn Group.plan_next(edit self, day: Str) {
  coming = names(@seen_by("ann").coming)
  @game_id = plan(@organizer, fixture_on(day))
  for name in coming { @tick(name, true) }
}

// The same, but also publishes its sides, and waits until it has begun.
pub fn Group.kick_off_on(edit self, day: Str) {
  @plan_next(day)
  @publish(:afresh)
  wait_for_kickoff(day)
}

// ## Guests

// Has the organizer add a guest, and returns their id.
pub fn Group.add_guest(self, name: Name) -> Text {
  @organizer.send(Server.guests.add(@game_id, Profile { name }))
}

pub fn Group.rename_guest(self, id: Str, name: Name) {
  was = @organizer.send(Server.people.list()).filter(it => it.id == id)[0].name
  _ = @organizer.send(Server.guests.change_profile(id, renaming(Name(was), name)))
}

// Has a player name a guest, and the organizer enter the guest's request for them.
pub fn Group.befriend_guest(self, name: Str, guest_id: Str) {
  @clients[name].send(Server.friends.name(guest_id))
  @organizer.send(Server.friends.set_for_guest(guest_id, @id_of(name)))
}

pub fn Group.hand_over(self, guest_id: Str, receiver_id: Str) {
  seen = Seen.of(@organizer.send(Server.handovers.proposal(guest_id, receiver_id)))
  @organizer.send(Server.handovers.confirm(guest_id, receiver_id, seen))
}

// Ann and the guest Samir have named each other, and beaten Bo and Cy 3 to 1. Returns his id too.
pub fn samirs_first_game() -> (Group, Text) {
  group = janas_group(["ann", "bo", "cy"])
  samir = group.add_guest("Samir")
  group.befriend_guest("ann", samir)
  group.publish(:afresh)
  wait(until_kickoff)
  group.finish(3, 1)
  (group, samir)
}

// A week after that game, Ann, Bo, Cy and Di are dealt, and then he's ticked.
pub fn Group.come_late(edit self, samir: Str) {
  @clients["di"] = joined("di")
  @game_id = plan(@organizer, fixture_on("2027-03-11"))
  for name in ["ann", "bo", "cy", "di"] { @tick(name, true) }
  @publish(:afresh)
  @organizer.send(Server.attendance.set_for(@game_id, samir, true))
}

// The guests Lina and Nour are friends, and have kicked off against Ann and Bo. Returns Lina's id
// too.
pub fn guests_against_players() -> (Group, Text) {
  group = janas_group(["ann", "bo"])
  (lina, nour) = (group.add_guest("Lina"), group.add_guest("Nour"))
  group.organizer.send(Server.friends.set_for_guest(lina, nour))
  group.organizer.send(Server.friends.set_for_guest(nour, lina))
  group.publish(:afresh)
  wait(until_kickoff)
  (group, lina)
}
