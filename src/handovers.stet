// How an organizer hands a guest's games to another player, for a guest who has joined or was
// written down twice.
import calls { Seen }
import time
import server/backend { Staff, Tx, User }
import ../share/football { Score, Side }
import ./access
import ./game { Game }
import ./player { Handover }
import ./players { Person }
import ./state { State }

// What the organizer sees before they confirm.
pub data Proposal {
  guest_name: Text,
  receiver_name: Text,
  games: List<GuestGame>,
  shared_day: time.Date?,  // the day of the earliest game that both have a side in
}

// A game that the guest has a side in, or is ticked for.
pub data GuestGame { key id: Text, day: time.Date, side: Side?, score: Score? }

export query proposal(staff: Staff, db: State, id: Text, receiver_id: Text) -> Proposal {
  guest = access.guest(db, staff, id)
  if receiver_id == id { fail calls.invalid("Choose someone other than the guest.") }
  players.check_in_group(db, receiver_id)
  games = access.all_games(db, User.of_staff(staff))
    .filter(((_, saved)) => saved.involves(id))
    .map(((game_id, saved)) => GuestGame {
      id: game_id,
      day: saved.fixture.day,
      side: saved.sides.get(id),
      score: saved.agreed?.score,
    })

  Proposal {
    guest_name: guest.profile.name,
    receiver_name: players.person(db, receiver_id).name,
    games,
    shared_day: first_shared_game(db, id, receiver_id)?.fixture.day,
  }
}

export mutation confirm(
  staff: Staff,
  edit db: State,
  edit tx: Tx,
  id: Text,
  receiver_id: Text,
  seen: Seen<Proposal>,
) {
  current = proposal(staff, db, id, receiver_id)
  if current.shared_day is some(day) {
    fail calls.invalid(`Both have a side in the game on {day}, so the games can't be handed over.`)
      .with_value("day", "{day}")
  }

  seen.check_unchanged(
    current,
    "The names or the games have changed. Look again, and then confirm.",
  )
  move_games(edit db, id, receiver_id)
  db.forget_requests_about(id)
  db.players.remove(id)
  db.handovers.insert(id, Handover {
    guest_name: current.guest_name,
    receiver_id,
    organizer_id: tx.user_id,
    at: tx.now,
  })
}

fn first_shared_game(db: State, guest_id: Str, receiver_id: Str) -> Game? {
  db.games.all()
    .values()
    .filter(saved => saved.sides.has(guest_id) and saved.sides.has(receiver_id))
    .min_by(saved => saved.kickoff)
}

fn move_games(edit db: State, guest_id: Str, receiver_id: Str) {
  for id in db.games.all().keys() {
    var saved = db.games.get(id) else continue
    if saved.involves(guest_id) {
      saved.hand_over(guest_id, receiver_id)
      db.games.put(id, saved)
    }
  }
}

pub data ShownHandover { guest_name: Text, organizer: Person, at: Moment }

// The guests whose games this player has, oldest handover first. That includes those whose games
// came by way of another guest.
export query received_by(_: User, db: State, id: Text) -> List<ShownHandover> {
  var lines = List<ShownHandover>(), receivers: List<Text> = [id]
  while receivers.pop() is some(receiver_id) {
    for (guest_id, line) in db.handovers.all_with_key(it => it.receiver, receiver_id).to_list() {
      organizer = players.person(db, line.organizer_id)
      lines.push(ShownHandover { guest_name: line.guest_name, organizer, at: line.at })
      receivers.push(guest_id)
    }
  }

  lines.sorted_by(it => it.at)
}
