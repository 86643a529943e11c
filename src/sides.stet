// How an organizer sees a deal, and publishes it. They can't move anyone by hand, since refusing to
// split two friends would give their requests away.
import calls { Seen }
import server/backend { Now, Staff, Tx }
import ../share/football { Side, Sides }
import ./access { Action, Asker }
import ./dealing { Deal }
import ./game { Game }
import ./players { Person }
import ./state { State }

// A deal either starts from nothing, or adds the latecomers and leaves everyone else where they
// are.
pub type DealKind = afresh | latecomers

table DealKind.action(self) -> Action {
  :afresh     => :deal
  :latecomers => :add_latecomers
}

pub data Proposal { orange: List<Person>, blue: List<Person> }

// Nothing is saved until it's published. The same facts always give the same deal.
export query proposal(staff: Staff, db: State, now: Now, id: Text, kind: DealKind) -> Proposal {
  saved = access.game_for_asker(db, Asker(staff.id, staff.role, now), id, kind.action())
  proposal_of(db, deal(db, saved, kind))
}

// The sides are dealt again here, and those from the browser are only compared with them.
export mutation publish(
  _: Staff,
  edit db: State,
  edit tx: Tx,
  id: Text,
  kind: DealKind,
  seen: Seen<Proposal>,
) {
  saved = access.game_for(db, tx, id, kind.action())
  sides = deal(db, saved, kind)
  seen.check_unchanged(
    proposal_of(db, sides),
    "The deal has changed since you saw it. Look again, and then publish.",
  )
  db.games.put(id, Game { ..saved, sides })
}

// This reads everyone's requests, and lets nothing out but the sides.
pub fn deal(db: State, saved: Game, kind: DealKind) -> Sides {
  Deal {
    coming: saved.coming,
    staying: if kind is :latecomers { saved.sides } else { Map() },
    requests: all_requests(db),
    seed: saved.kickoff.ms(),
  }.sides()
}

fn all_requests(db: State) -> Map<Text, Text> {
  claim every id: Text { result.get(id) == db.friend_named_by(id) }

  var requests = Map<Text, Text>()
  for id in db.requests.all().keys() {
    if db.friend_named_by(id) is some(friend) { requests[id] = friend }
  }

  requests
}

fn proposal_of(db: State, sides: Sides) -> Proposal {
  Proposal { orange: team(db, sides, :orange), blue: team(db, sides, :blue) }
}

// A team is in alphabetical order, so that its order says nothing of who came as a pair.
pub fn team(db: State, sides: Sides, side: Side) -> List<Person> {
  players.by_name(db, sides.keys().filter(id => sides[id] == side))
}
