// How an organizer hands a guest's games to another player, for a guest who has joined or was
// written down twice.
import calls { Seen }
import time
import server/backend { Staff, Tx, User }
import ../share/football { Score, Side }
import ./access
import ./game { Game }
import ./player { Handover }
import ./players { Person }
import ./rules
import ./state { State }
import ./tally

// What the organizer sees before they confirm.
pub data Proposal {
  guest_name: Text,
  receiver_name: Text,
  games: List<GuestGame>,
  shared_day: time.Date?,  // the day of the earliest game that both have a side in
}

// A game that the guest has a side in, or is ticked for.
pub data GuestGame { key id: Text, day: time.Date, side: Side?, score: Score? }

export query proposal(staff: Staff, db: State, id: Text, receiver_id: Text) -> Proposal {
  claim succeeds == are_guest_and_receiver(db, id, receiver_id)

  guest = access.guest(db, staff, id)
  if receiver_id == id { fail calls.invalid("Choose someone other than the guest.") }
  players.check_enabled(db, receiver_id)
  games = access.all_games(db, User.of_staff(staff))
    .filter(((_, saved)) => saved.involves(id))
    .map(((game_id, saved)) => GuestGame {
      id: game_id,
      day: saved.fixture.day,
      side: saved.sides.get(id),
      score: saved.agreed?.score,
    })

  Proposal {
    guest_name: guest.profile.name,
    receiver_name: players.person(db, receiver_id).name,
    games,
    shared_day: first_shared_game(db, id, receiver_id)?.fixture.day,
  }
}

export mutation confirm(
  staff: Staff,
  edit db: State,
  edit tx: Tx,
  id: Text,
  receiver_id: Text,
  seen: Seen<Proposal>,
) {
  // The rules in rules.stet pass a change that does nothing, so this says what has to be saved.
  claim if succeeds {
    not db.players.has(id)
      and db.players.differs_only_at((old db).players, id)
      and db.handovers.row(id)?.receiver_id == receiver_id
  }

  // No result is made, lost or doubled.
  claim if succeeds {
    every game_id: Text {
      keeps_results((old db).games.row(game_id), db.games.row(game_id), id, receiver_id)
    }
  }

  // The guest's request goes, and so do those that named them, but no other.
  claim if succeeds {
    every player_id: Text {
      was = (old db).friend_named_by(player_id)
      db.friend_named_by(player_id) == if player_id == id or was == id { none } else { was }
    }
  }

  // It's accepted just when it may be made and the organizer is up to date, whatever the requests
  // are.
  claim if succeeds { may_hand_over(old db, id, receiver_id) }
  claim if may_hand_over(old db, id, receiver_id)
      and proposal(staff, old db, id, receiver_id) returns shown
      and seen.value == shown {
    succeeds
  }

  claim if fails { State.forget_requests_about never called }

  current = proposal(staff, db, id, receiver_id)
  if current.shared_day is some(day) {
    fail calls.invalid(`Both have a side in the game on {day}, so the games can't be handed over.`)
      .with_value("day", "{day}")
  }

  seen.check_unchanged(
    current,
    "The names or the games have changed. Look again, and then confirm.",
  )
  move_games(edit db, id, receiver_id)
  db.forget_requests_about(id)
  db.players.remove(id)
  db.handovers.insert(id, Handover {
    guest_name: current.guest_name,
    receiver_id,
    organizer_id: tx.user_id,
    at: tx.now,
  })
}

fn first_shared_game(db: State, guest_id: Str, receiver_id: Str) -> Game? {
  claim (result is none)
    == every id: Text { not is_shared(db.games.row(id), guest_id, receiver_id) }
  claim if result is some(first) {
    is_shared(first, guest_id, receiver_id) and every id: Text {
      if db.games.row(id) is some(other) and is_shared(other, guest_id, receiver_id) {
        first.kickoff <= other.kickoff
      }
    }
  }

  db.games.all()
    .values()
    .filter(saved => saved.sides.has(guest_id) and saved.sides.has(receiver_id))
    .min_by(saved => saved.kickoff)
}

fn move_games(edit db: State, guest_id: Str, receiver_id: Str) {
  proved require guest_id != receiver_id
  proved require every id: Text { not is_shared(db.games.row(id), guest_id, receiver_id) }
  claim every id: Text {
    is_moved((old db).games.row(id), db.games.row(id), guest_id, receiver_id)
  }

  ids = db.games.all().keys()
  for done, id in ids {
    invariant every key: Text {
      (before, after) = ((old db).games.row(key), db.games.row(key))
      if ids[..done].has(key) {
        is_moved(before, after, guest_id, receiver_id)
      } else {
        identical(before, after)
      }
    }

    var saved = db.games.get(id) else continue
    if not saved.involves(guest_id) { continue }
    spec was = saved
    saved.hand_over(guest_id, receiver_id)
    proof keeps_rules(was, saved, guest_id, receiver_id)
    db.games.put(id, saved)
  }
}

pub data ShownHandover { guest_name: Text, organizer: Person, at: Moment }

// The guests whose games this player has, oldest handover first. That includes those whose games
// came by way of another guest.
export query received_by(_: User, db: State, id: Text) -> List<ShownHandover> {
  var lines = List<ShownHandover>(), receivers: List<Text> = [id]
  while receivers.pop() is some(receiver_id) {
    for (guest_id, line) in db.handovers.all_with_key(it => it.receiver, receiver_id).to_list() {
      organizer = players.person(db, line.organizer_id)
      lines.push(ShownHandover { guest_name: line.guest_name, organizer, at: line.at })
      receivers.push(guest_id)
    }
  }

  lines.sorted_by(it => it.at)
}

// ## What the claims above mean

spec fn are_guest_and_receiver(db: State, guest_id: Str, receiver_id: Str) -> Bool {
  db.players.row(guest_id)?.is_guest == true
    and db.players.row(receiver_id)?.is_disabled == false
    and guest_id != receiver_id
}

spec fn is_shared(saved: Game?, guest_id: Str, receiver_id: Str) -> Bool {
  saved is some(it) and it.sides.has(guest_id) and it.sides.has(receiver_id)
}

spec fn may_hand_over(db: State, guest_id: Str, receiver_id: Str) -> Bool {
  are_guest_and_receiver(db, guest_id, receiver_id)
    and every id: Text { not is_shared(db.games.row(id), guest_id, receiver_id) }
}

spec fn is_moved(before: Game?, after: Game?, guest_id: Str, receiver_id: Str) -> Bool {
  (some(was), some(now)) = (before, after) else return before is none and after is none
  now.is_handed_over_from(was, guest_id, receiver_id)
    and rules.takes_place(was, now, guest_id, receiver_id)
    and if rules.is_sound(was) { rules.is_sound(now) }
}

proof fn keeps_rules(was: Game, now: Game, guest_id: Str, receiver_id: Str) {
  require guest_id != receiver_id and not is_shared(was, guest_id, receiver_id)
  require now.is_handed_over_from(was, guest_id, receiver_id)
  claim is_moved(was, now, guest_id, receiver_id)

  prove every id, side in was.sides {
    now.sides.get(if id == guest_id { receiver_id } else { id }) == side
  }
}

// What a player has from a game: whether it counts as played, their points and their goal
// difference.
spec fn earnings(player_id: Str, saved: Game) -> (Int, Int, Int) {
  (
    if tally.has_result(player_id, saved) { 1 } else { 0 },
    tally.points_earned(player_id, saved),
    tally.margin(player_id, saved),
  )
}

spec fn keeps_results(before: Game?, after: Game?, guest_id: Str, receiver_id: Str) -> Bool {
  (some(was), some(now)) = (before, after) else return before is none and after is none
  (guests, own) = (earnings(guest_id, was), earnings(receiver_id, was))
  earnings(receiver_id, now) == (guests.0 + own.0, guests.1 + own.1, guests.2 + own.2)
    and earnings(guest_id, now) == (0, 0, 0)
    and every id: Text {
      id == guest_id or id == receiver_id or earnings(id, now) == earnings(id, was)
    }
}
