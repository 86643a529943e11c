// Proves what a friend request makes no difference to, by comparing two runs. Nothing calls this.
import server/backend { User }
import ./dealing
import ./friends
import ./game { Game }
import ./sides { DealKind }
import ./state { State }

type Reply<T, E> = sent(T) | refused(E)

fn reply<T, E>(call: fn() -> T fails E) -> Reply<T, E> {
  :sent(call() catch refusal { return :refused(refusal) })
}

// You can't tell from your own request whether it's returned.
pub fn mine_ignores_others(
  edit db: State,
  user: User,
  other_id: Str,
  friend: Text?,
) -> ProofOnly<Bool> fails nothing {
  claim result

  if other_id == user.id { return proof_only(true) }
  before = reply(() => friends.mine(user, db))
  db.set_request(other_id, friend)
  after = reply(() => friends.mine(user, db))
  proof_only(identical(before, after))
}

// Making, changing or clearing a request that doesn't bind changes no deal, even in its order.
pub fn deals_ignore_unbound_requests(
  edit db: State,
  saved: Game,
  kind: DealKind,
  player_id: Str,
  friend: Text?,
) -> Bool fails nothing {
  claim result

  if is_bound(db, saved, kind, player_id) { return true }

  // The facts are only named so that the proof can compare them.
  (_old_facts, old_sides) = (sides.facts(db, saved, kind), sides.deal(db, saved, kind))

  db.set_request(player_id, friend)
  if is_bound(db, saved, kind, player_id) { return true }
  (_new_facts, new_sides) = (sides.facts(db, saved, kind), sides.deal(db, saved, kind))
  prove identical(_old_facts.ratings, _new_facts.ratings)
  proof dealing.only_mutual_requests_count(_old_facts, _new_facts)
  prove old_sides == new_sides and old_sides.keys() == new_sides.keys()

  new_sides == old_sides and new_sides.keys() == old_sides.keys()
}

// A request binds if it's mutual, and both players are in the deal.
fn is_bound(db: State, saved: Game, kind: DealKind, player_id: Str) -> Bool {
  db.friend_named_by(player_id) is some(friend)
    and db.friend_named_by(friend) == player_id
    and is_in_deal(saved, kind, player_id)
    and is_in_deal(saved, kind, friend)
}

fn is_in_deal(saved: Game, kind: DealKind, id: Str) -> Bool {
  saved.coming.has(id) or (kind is :latecomers and saved.sides.has(id))
}
