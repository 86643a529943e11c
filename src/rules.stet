// The rules that every change to the saved data has to follow, which NOTES.md gives in words. They
// don't rely on access.stet, so a slip there can't get past them.
import server/saved_state { Tx }
import ../share/football { Side }
import ./dealing
import ./game { Game }
import ./naming
import ./player { Player }
import ./roles { Role }
import ./state { State }

fn is_organizer(tx: Tx) -> Bool { tx.role >= Role.organizer.rank() }

// Tests each game that was added, edited or removed, unless this change is a handover. That puts
// the receiver in the guest's place even in games that are over or have a score, and lists no
// entry. It can do nothing else to a game, since `receivers_take_guests_places` says exactly what
// it does.
fn holds_outside_handovers(before: State, after: State, rule: fn(Game?, Game?) -> Bool) -> Bool {
  // With `false` as its test, this only passes if no row has changed.
  has_same_handovers = after.handovers.all_changes(before.handovers, (_, _, _) => false)
  if has_same_handovers {
    after.games.all_changes(before.games, (_, old_game, new_game) => rule(old_game, new_game))
  } else {
    true
  }
}

// ## Players and their requests

pub fn only_own_profile(before: State, after: State, tx: Tx) -> Bool {
  is_organizer(tx) or after.players.all_changes(before.players, (id, _, _) => id == tx.user_id)
}

// Sides, points and requests stay with a player's row, so a new name can give them to someone else.
pub fn only_own_name(before: State, after: State, tx: Tx) -> Bool {
  after.players.all_changes(before.players, (id, old_player, new_player) => {
    (some(was), some(now)) = (old_player, new_player) else return true
    keeps_name_or_is_enabled(was, now) or id == tx.user_id or was.is_guest
  })
}

// Someone who is enabled gets a number, if their name has been taken meanwhile.
fn keeps_name_or_is_enabled(was: Player, now: Player) -> Bool {
  now.profile.name == was.profile.name or (was.is_disabled and not now.is_disabled)
}

// A name that an older release saved may stay, whatever it is.
pub fn new_names_are_legible(before: State, after: State) -> Bool {
  after.players.all_changes(before.players, (_, old_player, new_player) => {
    now = new_player else return true
    if old_player is some(was) and keeps_name_or_is_enabled(was, now) { return true }
    name = now.profile.name
    not naming.reading_of(name).is_empty() and not naming.forces_direction(name)
  })
}

// An organizer may do more to a guest than to anyone else, so they mustn't be able to make one of
// someone who has an account.
pub fn guests_stay_guests(before: State, after: State, tx: Tx) -> Bool {
  after.players.all_changes(before.players, (_, old_player, new_player) => {
    now = new_player else return true
    was = old_player else return is_organizer(tx) or not now.is_guest
    now.is_guest == was.is_guest
  })
}

pub fn may_change_request(before: State, after: State, tx: Tx, player_id: Str) -> Bool {
  if player_id == tx.user_id { return true }
  if not is_organizer(tx) { return false }
  if before.players.get(player_id)?.is_guest == true { return true }

  // A request is forgotten along with the guest whom it named.
  before.friend_named_by(player_id) is some(friend)
    and is_handed_over(before, after, friend)
    and after.friend_named_by(player_id) is none
}

// ## The schedule and the ticks

pub fn only_organizers_plan(before: State, after: State, tx: Tx) -> Bool {
  is_organizer(tx) or after.games.all_changes(before.games, (_, old_game, new_game) => {
    old_game is some(was) and new_game is some(now) and has_same_plan(was, now)
  })
}

fn has_same_plan(was: Game, now: Game) -> Bool {
  was.fixture == now.fixture
    and was.kickoff == now.kickoff
    and was.is_called_off == now.is_called_off
}

pub fn only_own_tick(before: State, after: State, tx: Tx) -> Bool {
  is_organizer(tx) or after.games.all_changes(before.games, (_, old_game, new_game) => {
    (some(was), some(now)) = (old_game, new_game) else return true
    was.coming.all(id => id == tx.user_id or now.coming.has(id))
      and now.coming.all(id => id == tx.user_id or was.coming.has(id))
  })
}

// This looks at each new tick, each game that's moved, and each player who is disabled. A tick
// that's left as it was isn't tested, so one that an older release saved can't block its game.
pub fn disabled_players_are_not_coming(before: State, after: State, tx: Tx) -> Bool {
  after.games.all_changes(before.games, (_, old_game, new_game) => {
    now = new_game else return true
    now.kickoff <= tx.now or now.coming.all(id => {
      after.players.get(id)?.is_disabled != true
        or (old_game is some(was) and was.kickoff == now.kickoff and was.coming.has(id))
    })
  })
    and after.players.all_changes(before.players, (id, old_player, new_player) => {
      if new_player?.is_disabled != true or old_player?.is_disabled == true { return true }
      has_no_tick_after(after, id, tx.now)
    })
}

fn has_no_tick_after(db: State, player_id: Str, now: Moment) -> Bool {
  claim result == every id: Text {
    if db.games.row(id) is some(saved) { saved.kickoff <= now or not saved.coming.has(player_id) }
  }

  db.games.all().values().all(saved => saved.kickoff <= now or not saved.coming.has(player_id))
}

// Most rules about games only look at edits, so this keeps a new game from getting round them.
pub fn games_start_unplayed(before: State, after: State) -> Bool {
  after.games.all_changes(before.games, (_, old_game, new_game) => {
    (none, some(added)) = (old_game, new_game) else return true
    added.sides.is_empty()
      and added.history.is_empty()
      and added.report is none
      and added.agreed is none
  })
}

// What's true of every saved game, whichever changes led to it.
pub spec fn is_sound(saved: Game) -> Bool {
  if not saved.sides.is_empty() and not dealing.has_both_sides(saved.sides) { return false }
  if saved.report is some(report) and not saved.sides.has(report.player_id) { return false }
  agreed = saved.agreed else return true
  saved.sides.get(agreed.reporter_id) is some(one)
    and saved.sides.get(agreed.confirmer_id) is some(other)
    and one != other
}

// ## The sides

pub fn sides_are_those_coming(before: State, after: State) -> Bool {
  holds_outside_handovers(before, after, (old_game, new_game) => {
    (some(was), some(now)) = (old_game, new_game) else return true
    if now.sides == was.sides or name_taken_off(was, now) is not none { return true }

    nobody_moved = moves_nobody(was, now)
    now.coming == was.coming
      and now.coming.all(id => now.sides.has(id))
      and now.sides.all((id, _) => now.coming.has(id) or (nobody_moved and was.sides.has(id)))
  })
}

// Whoever had a side still has it. A deal for which that's true at most adds latecomers.
fn moves_nobody(was: Game, now: Game) -> Bool {
  was.sides.all((id, side) => now.sides.get(id) == side)
}

pub fn no_side_is_empty(before: State, after: State) -> Bool {
  after.games.all_changes(before.games, (_, old_game, new_game) => {
    (some(was), some(now)) = (old_game, new_game) else return true
    now.sides == was.sides or Side.all.all(side => now.sides.values().has(side))
  })
}

pub fn friends_are_together(before: State, after: State) -> Bool {
  holds_outside_handovers(before, after, (old_game, new_game) => {
    (some(was), some(now)) = (old_game, new_game) else return true
    if name_taken_off(was, now) is not none { return true }

    nobody_moved = moves_nobody(was, now)
    now.sides == was.sides or now.sides.all((id, side) => {
      friend = before.friend_named_by(id) else return true
      friends_side = now.sides.get(friend) else return true

      // Two who named each other after they got their sides stay put when latecomers are added.
      have_stayed = nobody_moved and was.sides.has(id) and was.sides.has(friend)
      before.friend_named_by(friend) != id or side == friends_side or have_stayed
    })
  })
}

// A game may wait days for its score, and its result still has to go to those who played.
pub fn played_sides_stand(before: State, after: State, tx: Tx) -> Bool {
  holds_outside_handovers(before, after, (old_game, new_game) => {
    was = old_game else return true
    if was.sides.is_empty() or tx.now < was.kickoff + 3h { return true }
    new_game is some(now) and moves_nobody(was, now)
  })
}

// ## A game's history

// Dealing again and again can give a request away, so it mustn't be possible to do it unseen. Since
// only an organizer can make an entry, nobody else can change the sides.
pub fn side_changes_are_listed(before: State, after: State, tx: Tx) -> Bool {
  holds_outside_handovers(before, after, (old_game, new_game) => {
    (some(was), some(now)) = (old_game, new_game) else return true
    if now.history.size <= was.history.size { return now.sides == was.sides }

    entry = now.history[was.history.size]
    now.history.size == was.history.size + 1
      and is_organizer(tx)
      and entry.organizer_id == tx.user_id
      and entry.at == tx.now
      and (entry.kind is not :latecomers or moves_nobody(was, now))
  })
}

pub fn history_is_kept(before: State, after: State) -> Bool {
  after.games.all_changes(before.games, (_, old_game, new_game) => {
    was = old_game else return true
    now = new_game else return was.history.is_empty()
    now.history.size >= was.history.size and now.history[..was.history.size] == was.history
  })
}

// The name in the entry that this change adds, if it says that someone was taken off. The rules
// about who is dealt and about friends give way then, since `only_no_shows_are_taken_off` says
// exactly what has to change.
fn name_taken_off(was: Game, now: Game) -> Text? {
  entry = try now.history.get(was.history.size)
  if entry.kind is :taken_off(name) { name } else { none }
}

pub fn only_no_shows_are_taken_off(before: State, after: State) -> Bool {
  after.games.all_changes(before.games, (_, old_game, new_game) => {
    (some(was), some(now)) = (old_game, new_game) else return true
    name = name_taken_off(was, now) else return true
    now == Game { ..was, sides: now.sides, history: now.history }
      and now.sides.all((id, side) => was.sides.get(id) == side)
      and was.sides.any((id, _) => {
        not now.sides.has(id)
          and not was.coming.has(id)
          and before.players.get(id)?.profile.name == name
          and was.sides.all((other, _) => other == id or now.sides.has(other))
      })
  })
}

// ## The results

pub fn scored_games_are_fixed(before: State, after: State) -> Bool {
  holds_outside_handovers(before, after, (old_game, new_game) => {
    was = old_game else return true
    if was.report is none and was.agreed is none { return true }
    new_game is some(now) and now.sides == was.sides and has_same_plan(was, now)
  })
}

pub fn only_players_report(before: State, after: State, tx: Tx) -> Bool {
  after.games.all_changes(before.games, (_, old_game, new_game) => {
    (some(was), some(now)) = (old_game, new_game) else return true
    report = now.report else return true
    now.report == was.report
      or (report.player_id == tx.user_id and has_played(was, tx) and now.sides == was.sides)
  })
}

pub fn results_take_both_sides(before: State, after: State, tx: Tx) -> Bool {
  after.games.all_changes(before.games, (_, old_game, new_game) => {
    (some(was), some(now)) = (old_game, new_game) else return true
    if now.agreed == was.agreed { return true }

    (some(report), some(agreed)) = (was.report, now.agreed) else return false
    agreed.score == report.score
      and has_played(was, tx)
      and was.sides.get(tx.user_id) != was.sides.get(report.player_id)
  })
}

pub fn results_name_their_players(before: State, after: State, tx: Tx) -> Bool {
  after.games.all_changes(before.games, (_, old_game, new_game) => {
    (some(was), some(now)) = (old_game, new_game) else return true
    agreed = now.agreed else return true
    now.agreed == was.agreed
      or (was.report?.player_id == agreed.reporter_id and agreed.confirmer_id == tx.user_id)
  })
}

pub fn only_own_score_is_withdrawn(before: State, after: State, tx: Tx) -> Bool {
  is_organizer(tx) or after.games.all_changes(before.games, (_, old_game, new_game) => {
    (some(was), some(now)) = (old_game, new_game) else return true
    (some(report), none) = (was.report, now.report) else return true
    is_confirmed = now.agreed?.score == report.score
    is_correction_turned_down = was.agreed is not none and has_played(was, tx)
    report.player_id == tx.user_id or is_confirmed or is_correction_turned_down
  })
}

pub fn results_are_final_after_a_week(before: State, after: State, tx: Tx) -> Bool {
  after.games.all_changes(before.games, (_, old_game, new_game) => {
    (some(was), some(now)) = (old_game, new_game) else return true
    agreed = now.agreed else return true
    earlier = was.agreed else return agreed.final_at == tx.now + 168h
    agreed == earlier or (tx.now < earlier.final_at and agreed.final_at == earlier.final_at)
  })
}

fn has_played(saved: Game, tx: Tx) -> Bool {
  saved.sides.has(tx.user_id) and tx.now >= saved.kickoff and not saved.is_called_off
}

// ## Handovers

fn is_handed_over(before: State, after: State, id: Str) -> Bool {
  after.handovers.has(id) and not before.handovers.has(id)
}

pub fn handovers_are_listed(before: State, after: State, tx: Tx) -> Bool {
  after.players.all_changes(before.players, (id, _, new_player) => {
    new_player is not none or is_handed_over(before, after, id)
  })
    and after.handovers.all_changes(before.handovers, (guest_id, old_line, new_line) => {
      (none, some(line)) = (old_line, new_line) else return false
      guest = before.players.get(guest_id) else return false
      is_organizer(tx)
        and guest.is_guest
        and not after.players.has(guest_id)
        and after.players.get(line.receiver_id)?.is_disabled == false
        and line.guest_name == guest.profile.name
        and line.organizer_id == tx.user_id
        and line.at == tx.now
    })
}

pub fn receivers_take_guests_places(before: State, after: State) -> Bool {
  after.handovers.all_changes(before.handovers, (guest_id, _, new_line) => {
    line = new_line else return false

    // A game that the guest was left in isn't among the changes, so this looks at them all.
    after.games.all_changes(before.games, (_, old_game, _) => old_game is not none)
      and before.games.all().to_list().all(((id, was)) => {
        after.games.get(id) is some(now) and takes_place(was, now, guest_id, line.receiver_id)
      })
  })
}

pub fn takes_place(was: Game, now: Game, guest_id: Str, receiver_id: Str) -> Bool {
  if was.sides.has(guest_id) and was.sides.has(receiver_id) { return false }
  if now.sides.has(guest_id) or now.coming.has(guest_id) { return false }

  now == Game { ..was, sides: now.sides, coming: now.coming }
    and was.sides.all(
      (id, side) => now.sides.get(if id == guest_id { receiver_id } else { id }) == side
    )
    and now.sides.all(
      (id, _) => was.sides.has(id) or (id == receiver_id and was.sides.has(guest_id))
    )
    and was.coming.all(id => now.coming.has(if id == guest_id { receiver_id } else { id }))
    and now.coming.all(id => was.coming.has(id) or (id == receiver_id and was.coming.has(guest_id)))
}
