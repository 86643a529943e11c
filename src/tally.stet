// Adds up a player's results.
import fields
import ./game { Game }

pub data Tally {
  won: Int = 0,
  drawn: Int = 0,
  lost: Int = 0,
  points: Int = 0,
  goal_difference: Int = 0,
}

pub Tally is fields.Fields

pub fn Tally.played(self) -> Int { @won + @drawn + @lost }

pub fn of_player(player_id: Str, games: [Game]) -> Tally {
  claim is_earned(result, player_id, games)

  // Nobody misses a result of their side's, or gets one for a game that they weren't in.
  claim result.won + result.drawn + result.lost
    == games.count(saved => saved.agreed is not none and saved.sides.has(player_id))

  var tally = Tally {}
  for saved in games {
    (some(agreed), some(side)) = (saved.agreed, saved.sides.get(player_id)) else continue
    outcome = agreed.score.outcome(side)
    match outcome {
      :won => tally.won += 1
      :drawn => tally.drawn += 1
      :lost => tally.lost += 1
    }

    tally.points += outcome.points
    tally.goal_difference += agreed.score.lead(side)
  }

  tally
}

pub spec fn is_earned(tally: Tally, player_id: Str, games: [Game]) -> Bool {
  tally.points == games.sum(saved => points_earned(player_id, saved))
    and tally.won == games.count(saved => margin(player_id, saved) > 0)
    and tally.lost == games.count(saved => margin(player_id, saved) < 0)
    and tally.drawn
      == games.count(saved => has_result(player_id, saved) and margin(player_id, saved) == 0)
    and tally.goal_difference == games.sum(saved => margin(player_id, saved))
}

pub spec fn has_result(player_id: Str, saved: Game) -> Bool {
  saved.agreed is not none and saved.sides.has(player_id)
}

pub spec fn margin(player_id: Str, saved: Game) -> Int {
  score = saved.agreed?.score else return 0
  match saved.sides.get(player_id) {
    none => 0
    some(:orange) => score.orange - score.blue
    some(:blue) => score.blue - score.orange
  }
}

// Points depend on the published sides and the confirmed score, and not on anyone's tick.
pub spec fn points_earned(player_id: Str, saved: Game) -> Int {
  score = saved.agreed?.score else return 0
  match saved.sides.get(player_id) {
    none => 0
    some(_) if score.orange == score.blue => 1
    some(:orange) => if score.orange > score.blue { 3 } else { 0 }
    some(:blue) => if score.blue > score.orange { 3 } else { 0 }
  }
}

// The tally of everyone who has a result in these games, by id.
pub fn of_everyone(games: [Game]) -> Map<Text, Tally> {
  claim every id: Text {
    result.has(id) == any saved in games { has_result(id, saved) }
  }

  claim every id, theirs in result { is_earned(theirs, id, games) }

  ids = Set.of(
    games.filter(saved => saved.agreed is not none).flat_map(saved => saved.sides.keys())
  )
  Map.of(ids.keys(), id => (id, of_player(id, games)))
}
