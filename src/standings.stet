// The personal standings. They're worked out from the games each time, so a corrected score can't
// leave them behind.
import fields
import text_search
import time
import server/backend { Now, User }
import ../share/football { Outcome }
import ../share/seasons { Season, season_of }
import ./access
import ./game { Game }
import ./players
import ./state { State }
import ./tally { Tally }

pub data Standing {
  key id: Text,
  place: Int,
  name: Text,
  played: Int,
  tally: Tally,
  points_per_game: F64,
  form: List<Outcome>,  // Their last few results, with the latest at the end.
}

pub Standing is fields.Fields

pub data Standings { season: Season, seasons: List<Season>, rows: List<Standing> }

const form_length = 5

// With no season, this gives the one in which the latest game was played.
export query for_season(user: User, db: State, now: Now, season: Season?) -> Standings {
  begun = access.all_games(db, user).map(((_, saved)) => saved).filter(it => it.kickoff <= now)
  seasons = Set.of(begun.map(it => season_of(it.fixture.day))).keys()
  chosen = season else seasons.last() else season_of(time.date(now))
  Standings {
    season: chosen,
    seasons,
    rows: ranked(db, begun.filter(it => season_of(it.fixture.day) == chosen)),
  }
}

fn ranked(db: State, games: [Game]) -> List<Standing> {
  tallies = tally.of_everyone(games)
  rows = tallies.map((id, theirs) => Standing {
    id,
    place: 1 + tallies.count((_, other) => is_ahead(other, theirs)),
    name: players.person(db, id).name,
    played: theirs.played(),
    tally: theirs,
    points_per_game: F64(theirs.points) / F64(theirs.played()),
    form: form_of(id, games),
  })

  rows.sorted_by(row => (row.place, text_search.fold(row.name)))
}

fn is_ahead(first: Tally, second: Tally) -> Bool {
  (first.points, first.goal_difference) > (second.points, second.goal_difference)
}

fn form_of(player_id: Str, games: [Game]) -> List<Outcome> {
  outcomes = games.filter_map(
    saved => some((try saved.agreed).score.outcome(try saved.sides.get(player_id)))
  )
  outcomes[max(0, outcomes.size - form_length)..]
}
