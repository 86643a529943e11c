// How strong each player is taken to be: their points per game so far, in hundredths.
import ./game { Game }
import ./tally

// `usual` is the whole group's points per game. Before any result, it's halfway from a loss to a
// win.
pub data Ratings { known: Map<Text, Int> = Map(), usual: Int = 150 }

pub fn Ratings.for_player(self, id: Str) -> Int { @known.get(id) else @usual }

pub fn from_games(games: [Game]) -> Ratings {
  var ratings = Ratings {}, points = 0, played = 0
  for id, theirs in tally.of_everyone(games) {
    ratings.known[id] = per_game(theirs.points, theirs.played())
    points += theirs.points
    played += theirs.played()
  }

  if played > 0 { ratings.usual = per_game(points, played) }
  ratings
}

fn per_game(points: Int, played: Int) -> Int { (100 * points + played / 2) / played }

expect (per_game(4, 3), per_game(5, 3)) == (133, 167)
