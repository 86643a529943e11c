// How organizers plan games, change them and call them off.
import calls { Edit, Seen }
import tzdata
import zone
import server/backend { Staff, Tx }
import ./access
import ./game { Fixture, Game }
import ./players
import ./state { State }

pub type Weeks = Int where 1 <= it <= 52, "Choose from 1 to 52 weeks."

// A game at the same time and place each week.
pub data Series { first: Fixture, weeks: Weeks = 1 }

const one_year = 24h * 366

// Returns the new games' ids. If any of them is refused, none is added.
export mutation add(_: Staff, edit db: State, edit tx: Tx, series: Series) -> List<Text> {
  var ids = List<Text>()
  for week in 0..series.weeks {
    invariant every key: Text {
      is_untouched_or_new((old db).games.row(key), db.games.row(key))
    }

    // Counting in days, and not hours, keeps the time the same when the clocks change.
    day = series.first.day.plus_days(7 * week) else fail too_far_ahead()
    fixture = Fixture { ..series.first, day }
    id = tx.new_id()
    check_no_clash(db, id, fixture)
    db.games.insert(id, Game { fixture, kickoff: future_kickoff(fixture, tx.now) })
    ids.push(id)
  }

  ids
}

spec fn is_untouched_or_new(before: Game?, after: Game?) -> Bool {
  (none, some(added)) = (before, after) else return identical(before, after)
  added.sides.is_empty() and added.history.is_empty() and not added.has_score()
}

export mutation change(
  _: Staff,
  edit db: State,
  edit tx: Tx,
  id: Text,
  edited: Edit<Fixture>,
) -> Fixture {
  // A move unticks just those who are disabled. Nothing else does, and the sides and the history
  // stay.
  claim if succeeds {
    (old db).games.row(id) is some(was)
      and db.games.row(id) is some(now)
      and db.games.differs_only_at((old db).games, id)
      and identical(now, Game { ..was, fixture: result, kickoff: now.kickoff, coming: now.coming })
      and every player_id: Text {
        is_unticked = now.kickoff != was.kickoff and db.players.row(player_id)?.is_disabled == true
        now.coming.has(player_id) == (was.coming.has(player_id) and not is_unticked)
      }
  }

  var saved = access.game_for(db, tx, id, :change)
  saved.fixture = edited.over(saved.fixture)
  check_no_clash(db, id, saved.fixture)

  // A game that has begun can still be given a new place or note.
  if kickoff_of(saved.fixture) != saved.kickoff {
    saved.kickoff = future_kickoff(saved.fixture, tx.now)

    // Whoever was disabled after the old kickoff wasn't unticked then.
    saved.coming.retain(player_id => not players.is_disabled(db, player_id))
  }

  db.games.put(id, saved)
  saved.fixture
}

export mutation call_off(_: Staff, edit db: State, edit tx: Tx, id: Text, seen: Seen<Fixture>) {
  saved = access.game_for(db, tx, id, :call_off)
  seen.check_unchanged(saved.fixture)
  db.games.put(id, Game { ..saved, is_called_off: true })
}

export mutation put_back_on(_: Staff, edit db: State, edit tx: Tx, id: Text) {
  saved = access.game_for(db, tx, id, :put_back_on)
  db.games.put(id, Game { ..saved, is_called_off: false })
}

export mutation delete(_: Staff, edit db: State, edit tx: Tx, id: Text, seen: Seen<Fixture>) {
  seen.check_unchanged(access.game_for(db, tx, id, :delete).fixture)
  db.games.remove(id)
}

// Two organizers may both set out to plan the same weeks.
fn check_no_clash(db: State, id: Str, fixture: Fixture) {
  for row in db.games.all() {
    if row.key() != id and Fixture { ..row.value().fixture, note: fixture.note } == fixture {
      fail calls.invalid("There's already a game at that time and place.")
    }
  }
}

fn future_kickoff(fixture: Fixture, now: Moment) -> Moment {
  kickoff = kickoff_of(fixture)
  if kickoff < now { fail calls.invalid("That time has already passed.") }
  if kickoff > now + one_year { fail too_far_ahead() }
  kickoff
}

fn too_far_ahead() -> calls.CallError { calls.invalid("Games can be planned up to a year ahead.") }

fn kickoff_of(fixture: Fixture) -> Moment {
  leipzig = tzdata.load("Europe/Berlin") else panic("tzdata has Berlin")
  match leipzig.to_moment(zone.LocalTime { date: fixture.day, time: fixture.starts }) {
    :unique(moment) | :ambiguous(moment, _) | :skipped(_, moment) => moment
  }
}
