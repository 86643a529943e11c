// The games, as the page shows them.
import server/backend { User }
import ./access
import ./game { Fixture }
import ./state { State }

pub data ShownGame { key id: Text, fixture: Fixture }

export query list(user: User, db: State) -> List<ShownGame> {
  access.all_games(db, user).map(((id, saved)) => ShownGame { id, fixture: saved.fixture })
}
