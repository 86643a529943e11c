// How an organizer deals the sides, which publishes them, and takes a no-show off. There's no
// preview, and they can't move anyone by hand, since either would give away who are friends.
import calls { Seen }
import server/backend { Staff, Tx, User }
import ../share/football { Side, Sides }
import ./access { Action }
import ./dealing { Deal }
import ./game { EntryKind, Game, HistoryEntry }
import ./players { Person }
import ./ratings { Ratings }
import ./roles { Role }
import ./state { State }

// A deal either starts from nothing, or adds the latecomers and leaves everyone else where they
// are. This is what a page may ask `publish` for, so it has no case for taking someone off.
pub table DealKind | action: Action  | listed_as: EntryKind {
  afresh           | :deal           | :afresh
  latecomers       | :add_latecomers | :latecomers
}

// `seen` has the ids of the players whom the organizer was told would be dealt.
export mutation publish(
  _: Staff,
  edit db: State,
  edit tx: Tx,
  id: Text,
  kind: DealKind,
  seen: Seen<Set<Text>>,
) {
  // The rules in rules.stet pass a change that does nothing, so this says what has to be saved.
  claim if succeeds {
    (old db).games.row(id) is some(was)
      and db.games.row(id) is some(now)
      and identical(now, Game { ..was, sides: now.sides, history: now.history })
      and now.history
        == was.history + [
          HistoryEntry {
            organizer_id: tx.user_id,
            at: tx.now,
            kind: if kind is :afresh { :afresh } else { :latecomers },
          },
        ]
      and is_lawful(old db, was, kind, now.sides)
  }

  // It's accepted just when there's a deal to make, and an organizer has seen who is in it.
  claim succeeds
    == ((old db).games.row(id) is some(was)
      and tx.role >= Role.organizer.rank()
      and is_ready_for(was, kind, tx.now)
      and are_to_be_dealt(was, kind, seen.value))

  // Nobody else sees a refusal, so it's decided before any request is read.
  claim if fails { deal never called }

  saved = access.game_for(db, tx, id, kind.action)
  to_deal = if kind is :afresh { saved.coming } else { Set.of(saved.latecomers()) }
  prove are_to_be_dealt(saved, kind, to_deal)
  seen.check_unchanged(
    to_deal,
    "The players to be dealt have changed. Look again, and then confirm.",
  )
  entry = HistoryEntry { organizer_id: tx.user_id, at: tx.now, kind: kind.listed_as }
  db.games.put(id, Game { ..saved, sides: deal(db, saved, kind), history: saved.history + [entry] })
}

spec fn are_to_be_dealt(saved: Game, kind: DealKind, ids: Set<Text>) -> Bool {
  every id: Text {
    ids.has(id) == (saved.coming.has(id) and (kind is :afresh or not saved.sides.has(id)))
  }
}

spec fn is_ready_for(saved: Game, kind: DealKind, now: Moment) -> Bool {
  if saved.is_called_off or saved.report is not none or saved.agreed is not none { return false }
  match kind {
    :afresh => saved.coming.size >= 3 and (saved.sides.is_empty() or now < saved.kickoff + 3h)
    :latecomers => not saved.sides.is_empty() and any id in saved.coming { not saved.sides.has(id) }
  }
}

spec fn is_lawful(db: State, was: Game, kind: DealKind, sides: Sides) -> Bool {
  every id: Text {
    stays = kind is :latecomers and was.sides.has(id)
    has_right_place = if stays {
      sides.get(id) == was.sides.get(id)
    } else {
      sides.has(id) == was.coming.has(id)
    }

    has_right_place
      and if db.friend_named_by(id) is some(friend)
          and db.friend_named_by(friend) == id
          and sides.has(id)
          and sides.has(friend) {
            sides.get(id) == sides.get(friend) or (stays and was.sides.has(friend))
          }
  }
}

// This reads everyone's requests, and lets nothing out but the sides.
pub fn deal(db: State, saved: Game, kind: DealKind) -> Sides {
  claim if kind is :afresh and saved.coming.size >= 3 { dealing.has_both_sides(result) }
  claim if kind is :latecomers and dealing.has_both_sides(saved.sides) {
    dealing.has_both_sides(result)
  }

  facts(db, saved, kind).sides()
}

pub fn facts(db: State, saved: Game, kind: DealKind) -> Deal {
  claim every id: Text { result.requests.get(id) == db.friend_named_by(id) }

  Deal {
    coming: saved.coming,
    staying: if kind is :latecomers { saved.sides } else { Map() },
    requests: db.all_requests(),
    ratings: ratings_before(db, saved),
    seed: db.seed_for(saved),
  }
}

fn ratings_before(db: State, saved: Game) -> Ratings {
  ratings.from_games(db.games.all().values().filter(other => other.kickoff < saved.kickoff))
}

// Takes someone who isn't coming off their side.
export mutation take_off(_: Staff, edit db: State, edit tx: Tx, id: Text, player_id: Text) {
  // They lose their side, one line says so, and nothing else changes in any game.
  claim if succeeds {
    (old db).games.row(id) is some(was)
      and db.games.row(id) is some(now)
      and db.games.differs_only_at((old db).games, id)
      and identical(now, Game { ..was, sides: now.sides, history: now.history })
      and (every other: Text {
        now.sides.get(other) == if other == player_id { none } else { was.sides.get(other) }
      })
      and db.players.row(player_id) is some(player)
      and now.history
        == was.history + [
          HistoryEntry {
            organizer_id: tx.user_id,
            at: tx.now,
            kind: :taken_off(player.profile.name),
          },
        ]
  }

  // It's accepted just when an organizer asks, and the player is a no-show whom the rules let go.
  claim succeeds
    == ((old db).games.row(id) is some(was)
      and tx.role >= Role.organizer.rank()
      and may_be_taken_off(was, player_id, tx.now))

  // Whoever is coming and has a side still has it, and nobody's request changes.
  claim if (old db).games.row(id) is some(was) {
    every other in was.coming { db.games.row(id)?.sides.get(other) == was.sides.get(other) }
  }

  claim every other: Text { db.friend_named_by(other) == (old db).friend_named_by(other) }

  var saved = access.game_for(db, tx, id, :take_off)
  side = saved.sides.get(player_id) else fail calls.invalid("That player has no side in this game.")
  if saved.coming.has(player_id) {
    fail calls.invalid("That player is ticked, so they can't be taken off.")
  }

  _ = saved.sides.swap_remove(player_id)
  if not saved.sides.values().has(side) {
    fail calls.invalid("The last player on a side can't be taken off.")
  }

  name = players.person(db, player_id).name
  saved.history.push(HistoryEntry { organizer_id: tx.user_id, at: tx.now, kind: :taken_off(name) })
  db.games.put(id, saved)
}

spec fn may_be_taken_off(saved: Game, player_id: Str, now: Moment) -> Bool {
  if saved.is_called_off or saved.report is not none or saved.agreed is not none { return false }
  now < saved.kickoff + 3h
    and not saved.coming.has(player_id)
    and any other, side in saved.sides { other != player_id and saved.sides.get(player_id) == side }
}

// A side's strength is the sum of the ratings of those on it who are coming.
pub data Strengths { orange: Int, blue: Int }

export query strengths(staff: Staff, db: State, id: Text) -> Strengths {
  saved = access.game_to_show(db, User.of_staff(staff), id)
  rated = ratings_before(db, saved)
  Strengths { orange: strength(saved, rated, :orange), blue: strength(saved, rated, :blue) }
}

fn strength(saved: Game, rated: Ratings, side: Side) -> Int {
  saved.coming.keys().filter(id => saved.sides.get(id) == side).sum(id => rated.for_player(id))
}

// A team is in alphabetical order, so that its order says nothing of who came as a pair.
pub fn team(db: State, sides: Sides, side: Side) -> List<Person> {
  claim every id: Text { result.any(it => it.id == id) == (sides.get(id) == side) }

  players.by_name(db, sides.keys().filter(id => sides[id] == side))
}
