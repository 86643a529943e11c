// How an organizer sees a deal, and publishes it. They can't move anyone by hand, since refusing to
// split two friends would give their requests away.
import calls { Seen }
import server/backend { Now, Staff, Tx }
import ../share/football { Side, Sides }
import ./access { Action, Asker }
import ./dealing { Deal }
import ./game { Game }
import ./players { Person }
import ./ratings { Ratings }
import ./state { State }

// A deal either starts from nothing, or adds the latecomers and leaves everyone else where they
// are.
pub type DealKind = afresh | latecomers

table DealKind.action(self) -> Action {
  :afresh     => :deal
  :latecomers => :add_latecomers
}

// A side's strength is the sum of the ratings of those on it who are coming.
pub data Proposal {
  orange: List<Person>,
  blue: List<Person>,
  orange_strength: Int,
  blue_strength: Int,
}

// Nothing is saved until it's published. The same facts always give the same deal.
export query proposal(staff: Staff, db: State, now: Now, id: Text, kind: DealKind) -> Proposal {
  saved = access.game_for_asker(db, Asker(staff.id, staff.role, now), id, kind.action())
  proposal_of(db, saved, deal(db, saved, kind))
}

// The sides are dealt again here, and those from the browser are only compared with them.
export mutation publish(
  _: Staff,
  edit db: State,
  edit tx: Tx,
  id: Text,
  kind: DealKind,
  seen: Seen<Proposal>,
) {
  saved = access.game_for(db, tx, id, kind.action())
  sides = deal(db, saved, kind)
  seen.check_unchanged(
    proposal_of(db, saved, sides),
    "The deal has changed since you saw it. Look again, and then publish.",
  )
  db.games.put(id, Game { ..saved, sides })
}

// This reads everyone's requests, and lets nothing out but the sides.
pub fn deal(db: State, saved: Game, kind: DealKind) -> Sides {
  Deal {
    coming: saved.coming,
    staying: if kind is :latecomers { saved.sides } else { Map() },
    requests: all_requests(db),
    ratings: ratings_before(db, saved),
    seed: saved.kickoff.ms(),
  }.sides()
}

fn all_requests(db: State) -> Map<Text, Text> {
  claim every id: Text { result.get(id) == db.friend_named_by(id) }

  var requests = Map<Text, Text>()
  for id in db.requests.all().keys() {
    if db.friend_named_by(id) is some(friend) { requests[id] = friend }
  }

  requests
}

fn ratings_before(db: State, saved: Game) -> Ratings {
  ratings.from_games(db.games.all().values().filter(other => other.kickoff < saved.kickoff))
}

fn proposal_of(db: State, saved: Game, sides: Sides) -> Proposal {
  rated = ratings_before(db, saved)
  strengths = [Side.orange, Side.blue].map(side => {
    saved.coming.keys().filter(id => sides.get(id) == side).sum(id => rated.for_player(id))
  })

  Proposal {
    orange: team(db, sides, :orange),
    blue: team(db, sides, :blue),
    orange_strength: strengths[0],
    blue_strength: strengths[1],
  }
}

// A team is in alphabetical order, so that its order says nothing of who came as a pair.
pub fn team(db: State, sides: Sides, side: Side) -> List<Person> {
  players.by_name(db, sides.keys().filter(id => sides[id] == side))
}
