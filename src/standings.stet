// The personal standings. They're worked out from the games each time, so a corrected score can't
// leave them behind.
import calls
import fields
import text_search
import time
import server/backend { Now, User }
import ../share/football { Outcome, Score, Side }
import ../share/seasons { Season, season_of }
import ./access
import ./game { Game }
import ./players { Person }
import ./state { State }
import ./tally { Tally }

pub data Standing {
  key id: Text,
  place: Int,
  name: Text,
  played: Int,
  tally: Tally,
  points_per_game: F64,
  form: List<Outcome>,  // Their last few results, with the latest at the end.
}

pub Standing is fields.Fields

pub data Standings { season: Season, seasons: List<Season>, rows: List<Standing> }

// A game that a player has a result from.
pub data Appearance { key game_id: Text, day: time.Date, side: Side, score: Score }

pub data PlayerSeason {
  person: Person,
  season: Season,
  standing: Standing?,
  appearances: List<Appearance>,
}

const form_length = 5

// With no season, these give the one in which the latest game was played.
export query for_season(user: User, db: State, now: Now, season: Season?) -> Standings {
  claim succeeds and if season is some(wanted) { result.season == wanted }
  claim succeeds and is_table_of(result.rows, games_of(db, result.season, now))
  claim succeeds and every row in result.rows { db.players.row(row.id)?.profile.name == row.name }

  // A season is offered once one of its games has gone ahead.
  claim succeeds and every it: Season { result.seasons.has(it) == has_begun(db, it, now) }

  found = season_games(db, user, now, season)
  Standings { season: found.season, seasons: found.all_seasons, rows: ranked(db, found.games) }
}

export query for_player(
  user: User,
  db: State,
  now: Now,
  id: Text,
  season: Season?,
) -> PlayerSeason {
  claim succeeds == db.players.has(id)
  claim if succeeds and season is some(wanted) { result.season == wanted }
  claim if succeeds {
    games = games_of(db, result.season, now)
    match result.standing {
      some(row) => row.id == id and tally.is_earned(row.tally, id, games)
      none => every saved in games { not tally.has_result(id, saved) }
    }
  }

  if not db.players.has(id) { fail calls.not_found("That person isn't in the group.") }
  found = season_games(db, user, now, season)
  PlayerSeason {
    person: players.person(db, id),
    season: found.season,
    standing: ranked(db, found.games).first_where(row => row.id == id),
    appearances: appearances(id, found.games),
  }
}

data SeasonGames { season: Season, all_seasons: List<Season>, games: List<(Text, Game)> }

fn season_games(db: State, user: User, now: Moment, wanted: Season?) -> SeasonGames {
  claim if wanted is some(season) { result.season == season }
  claim is_permutation(result.games.map(((_, saved)) => saved), games_of(db, result.season, now))
  claim every it: Season { result.all_seasons.has(it) == has_begun(db, it, now) }

  begun = access.all_games(db, user).filter(((_, saved)) => saved.kickoff <= now)
  held = begun.filter(((_, saved)) => not saved.is_called_off)
  all_seasons = Set.of(held.map(((_, saved)) => season_of(saved.fixture.day))).keys()

  // Each season that's listed comes from a saved game.
  prove every (_, saved) in held { has_begun(db, season_of(saved.fixture.day), now) }
  prove every it in all_seasons { has_begun(db, it, now) }

  season = wanted else all_seasons.last() else season_of(time.date(now))
  games = begun.filter(((_, saved)) => season_of(saved.fixture.day) == season)
  prove identical(games, begun.filter(((_, saved)) => is_in_season(saved.fixture.day, season)))
  SeasonGames { season, all_seasons, games }
}

fn ranked(db: State, games: [(Text, Game)]) -> List<Standing> {
  claim has_one_row_each(result, games.map(((_, saved)) => saved))
  claim has_right_figures(result, games.map(((_, saved)) => saved))
  claim is_ranked(result)
  claim every row in result { db.players.row(row.id)?.profile.name == row.name }

  tallies = tally.of_everyone(games.map(((_, saved)) => saved))
  rows = tallies.map((id, theirs) => Standing {
    id,
    place: 1 + tallies.count((_, other) => is_ahead(other, theirs)),
    name: players.person(db, id).name,
    played: theirs.played(),
    tally: theirs,
    points_per_game: F64(theirs.points) / F64(theirs.played()),
    form: form_of(id, games),
  })

  prove every row in rows {
    row.place == 1 + rows.count(other => outranks(other.tally, row.tally))
  }

  rows.sorted_by(row => (row.place, text_search.fold(row.name)))
}

fn is_ahead(first: Tally, second: Tally) -> Bool {
  (first.points, first.goal_difference) > (second.points, second.goal_difference)
}

fn form_of(player_id: Str, games: [(Text, Game)]) -> List<Outcome> {
  played = appearances(player_id, games)
  played[max(0, played.size - form_length)..].map(it => it.score.outcome(it.side))
}

fn appearances(player_id: Str, games: [(Text, Game)]) -> List<Appearance> {
  games.filter_map(((game_id, saved)) => {
    (side, score) = (try saved.sides.get(player_id), try saved.agreed?.score)
    some(Appearance { game_id, day: saved.fixture.day, side, score })
  })
}

// ## What the claims above mean

spec fn games_of(db: State, season: Int, now: Moment) -> [Game] {
  db.games.entries()
    .filter(((_, saved)) => saved.kickoff <= now)
    .filter(((_, saved)) => is_in_season(saved.fixture.day, season))
    .map(((_, saved)) => saved)
}

spec fn has_begun(db: State, season: Int, now: Moment) -> Bool {
  db.games.entries().any(((_, saved)) => {
    saved.kickoff <= now and not saved.is_called_off and is_in_season(saved.fixture.day, season)
  })
}

spec fn is_in_season(day: time.Date, season: Int) -> Bool {
  (day.year == season and day.month >= 7) or (day.year == season + 1 and day.month <= 6)
}

spec fn is_table_of(rows: [Standing], games: [Game]) -> Bool {
  has_one_row_each(rows, games) and has_right_figures(rows, games) and is_ranked(rows)
}

spec fn has_one_row_each(rows: [Standing], games: [Game]) -> Bool {
  (every id: Text {
    (any row in rows { row.id == id }) == any saved in games { tally.has_result(id, saved) }
  })
    and every i, row in rows {
      every j, other in rows { i == j or row.id != other.id }
    }
}

spec fn has_right_figures(rows: [Standing], games: [Game]) -> Bool {
  every row in rows {
    tally.is_earned(row.tally, row.id, games)
      and row.played == row.tally.won + row.tally.drawn + row.tally.lost
  }
}

spec fn is_ranked(rows: [Standing]) -> Bool {
  (every row in rows {
    row.place == 1 + rows.count(other => outranks(other.tally, row.tally))
  }) and every i in 1..rows.size { rows[i - 1].place <= rows[i].place }
}

spec fn outranks(first: Tally, second: Tally) -> Bool {
  first.points > second.points
    or (first.points == second.points and first.goal_difference > second.goal_difference)
}
