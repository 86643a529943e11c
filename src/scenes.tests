// What the scenes share. Each starts on Monday 1 March 2027, at 10:00 in Leipzig.
import time
import server/scenarios { TestClient }
import ./game { Fixture }
import ./games { ShownGame }
import ./players { Person }
import ./schedule { Series }

pub fn fixture_on(day: Str, starts: Str = "18:00") -> Fixture {
  Fixture {
    day: time.Date.parse(day) else panic("not a date"),
    starts: time.TimeOfDay.parse(starts) else panic("not a time"),
    place: "Rabet",
  }
}

pub fn thursday() -> Fixture { fixture_on("2027-03-04") }

// How long it is from a scene's start to Thursday's game.
pub const until_kickoff = 80h

// Schedules one game, and returns its id.
pub fn plan(organizer: TestClient, fixture: Fixture) -> Text {
  organizer.send(Server.schedule.add(Series { first: fixture }))[0]
}

pub fn seen_by(client: TestClient, id: Str) -> ShownGame { client.send(Server.games.one(id)) }

pub fn names(people: [Person]) -> List<Text> { people.map(it => it.name) }
