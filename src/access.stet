// Who may see and do what. Queries and mutations get their rows from these functions, and don't
// test the user themselves.
import server/backend { User }
import ./game { Game }
import ./state { State }

// Every player may see every game. They come with their ids, earliest first.
pub fn all_games(db: State, _user: User) -> List<(Text, Game)> {
  db.games.all().to_list().sorted_by(((_, saved)) => saved.fixture.kickoff)
}
