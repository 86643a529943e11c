// The games, as the page shows them.
import server/backend { Now, User }
import ../share/football { Score, Side }
import ../share/seasons { Season, season_of }
import ./access { Action, Asker }
import ./game { EntryKind, Fixture, Game }
import ./players { Person }
import ./scores { Scoresheet }
import ./sides
import ./state { State }

pub data ShownGame {
  key id: Text,
  fixture: Fixture,
  is_called_off: Bool,
  is_over: Bool,
  coming: List<Person>,
  am_coming: Bool,
  orange: List<Person>,
  blue: List<Person>,
  latecomers: List<Person>,
  my_side: Side?,
  scoresheet: Scoresheet,
  agreed_by: List<Text>,
  report: ShownReport?,
  allowed: List<Action>,
}

pub data ShownReport { score: Score, player_name: Text, is_mine_to_confirm: Bool }

// What's on the first screen.
pub data Overview {
  upcoming: List<ShownGame> = [],
  recent: List<ShownGame> = [],
  needing_my_score: List<ShownGame> = [],
}

const recent_count = 5

export query overview(user: User, db: State, now: Now) -> Overview {
  // Nobody is asked for a score that would be refused.
  claim succeeds and every it in result.needing_my_score { it.allowed.has(:give_score) }

  var found = Overview {}
  for (id, saved) in access.all_games(db, user).reversed() {
    if not saved.is_over(now) {
      found.upcoming.insert(0, shown(db, user, now, id, saved))
    } else if found.recent.size < recent_count {
      found.recent.push(shown(db, user, now, id, saved))
    }

    if saved.awaits_score_from(user.id, now) {
      found.needing_my_score.push(shown(db, user, now, id, saved))
    }
  }

  found
}

// The season's games that are over, latest first.
export query played_in(user: User, db: State, now: Now, season: Season) -> List<ShownGame> {
  access.all_games(db, user)
    .reversed()
    .filter(((_, saved)) => saved.is_over(now) and season_of(saved.fixture.day) == season)
    .map(((id, saved)) => shown(db, user, now, id, saved))
}

export query one(user: User, db: State, now: Now, id: Text) -> ShownGame {
  shown(db, user, now, id, access.game_to_show(db, user, id))
}

// `dealer` is the organizer who made the entry, even if that was by taking someone off. Pages that
// are already open know it by that name, as they do the query `deals`.
pub data ShownEntry { dealer: Person, at: Moment, kind: EntryKind }

// The game's history. It isn't in ShownGame, since the lists of games have no use for it.
export query deals(user: User, db: State, id: Text) -> List<ShownEntry> {
  // Whoever asks is sent every entry, in the order that they were made.
  claim succeeds == (db.games.row(id) is not none)
  claim if succeeds and db.games.row(id) is some(saved) {
    result.size == saved.history.size and every i, entry in saved.history {
      result[i].dealer.id == entry.organizer_id
        and result[i].at == entry.at
        and result[i].kind == entry.kind
    }
  }

  access.game_to_show(db, user, id).history
    .map(it => ShownEntry { dealer: players.person(db, it.organizer_id), at: it.at, kind: it.kind })
}

fn shown(db: State, user: User, now: Moment, id: Str, saved: Game) -> ShownGame {
  // The page gets the sides as they were published, whoever has ticked or unticked since.
  claim every player_id: Text {
    result.orange.any(it => it.id == player_id) == (saved.sides.get(player_id) == :orange)
      and result.blue.any(it => it.id == player_id) == (saved.sides.get(player_id) == :blue)
  }

  // Nobody is told to wait for a side that an organizer couldn't give them.
  claim if not result.latecomers.is_empty() and not saved.has_score() {
    access.allowed(Asker { id: "", is_organizer: true, now }, saved).has(:add_latecomers)
  }

  ShownGame {
    id,
    fixture: saved.fixture,
    is_called_off: saved.is_called_off,
    is_over: saved.is_over(now),
    coming: players.by_name(db, saved.coming.keys()),
    am_coming: saved.coming.has(user.id),
    orange: sides.team(db, saved.sides, :orange),
    blue: sides.team(db, saved.sides, :blue),
    latecomers: players.by_name(db, saved.latecomers()),
    my_side: saved.sides.get(user.id),
    scoresheet: Scoresheet(saved),
    agreed_by: agreed_by(db, saved),
    report: open_report(db, user, now, saved),
    allowed: access.allowed(Asker(user.id, user.role, now), saved),
  }
}

fn agreed_by(db: State, saved: Game) -> List<Text> {
  agreed = saved.agreed else return []
  [agreed.reporter_id, agreed.confirmer_id].map(id => players.person(db, id).name)
}

fn open_report(db: State, user: User, now: Moment, saved: Game) -> ShownReport? {
  if saved.is_final(now) { return none }
  report = try saved.report
  ShownReport {
    score: report.score,
    player_name: players.person(db, report.player_id).name,
    is_mine_to_confirm: saved.awaits_score_from(user.id, now),
  }
}
