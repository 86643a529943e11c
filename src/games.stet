// The games, as the page shows them.
import server/backend { Now, User }
import ../share/football { Side }
import ./access { Action, Asker }
import ./game { Fixture, Game }
import ./players { Person }
import ./sides
import ./state { State }

pub data ShownGame {
  key id: Text,
  fixture: Fixture,
  is_called_off: Bool,
  coming: List<Person>,
  am_coming: Bool,
  orange: List<Person>,
  blue: List<Person>,
  latecomers: List<Person>,
  my_side: Side?,
  allowed: List<Action>,
}

// What's on the first screen.
pub data Overview { upcoming: List<ShownGame> }

export query overview(user: User, db: State, now: Now) -> Overview {
  upcoming = access.all_games(db, user).filter(((_, saved)) => not saved.is_over(now))
  Overview { upcoming: upcoming.map(((id, saved)) => shown(db, user, now, id, saved)) }
}

export query one(user: User, db: State, now: Now, id: Text) -> ShownGame {
  shown(db, user, now, id, access.game_to_show(db, user, id))
}

fn shown(db: State, user: User, now: Moment, id: Str, saved: Game) -> ShownGame {
  ShownGame {
    id,
    fixture: saved.fixture,
    is_called_off: saved.is_called_off,
    coming: players.by_name(db, saved.coming.keys()),
    am_coming: saved.coming.has(user.id),
    orange: sides.team(db, saved.sides, :orange),
    blue: sides.team(db, saved.sides, :blue),
    latecomers: players.by_name(db, saved.latecomers()),
    my_side: saved.sides.get(user.id),
    allowed: access.allowed(Asker(user.id, user.role, now), saved),
  }
}
