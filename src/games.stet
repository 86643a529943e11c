// The games, as the page shows them.
import server/backend { Now, User }
import ./access { Action, Asker }
import ./game { Fixture, Game }
import ./state { State }

pub data ShownGame { key id: Text, fixture: Fixture, is_called_off: Bool, allowed: List<Action> }

fn shown(asker: Asker, id: Str, saved: Game) -> ShownGame {
  ShownGame {
    id,
    fixture: saved.fixture,
    is_called_off: saved.is_called_off,
    allowed: access.allowed(asker, saved),
  }
}

export query list(user: User, db: State, now: Now) -> List<ShownGame> {
  asker = Asker(user.id, user.role, now)
  access.all_games(db, user).map(((id, saved)) => shown(asker, id, saved))
}

export query one(user: User, db: State, now: Now, id: Text) -> ShownGame {
  shown(Asker(user.id, user.role, now), id, access.game_to_show(db, user, id))
}
