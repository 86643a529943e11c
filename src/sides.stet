// How an organizer sees a deal, and publishes it. They can't move anyone by hand, since refusing to
// split two friends would give their requests away.
import calls { Seen }
import server/backend { Now, Staff, Tx, User }
import ../share/football { Side, Sides }
import ./access { Action, Asker }
import ./dealing { Deal }
import ./game { Game }
import ./players { Person }
import ./ratings { Ratings }
import ./roles { Role }
import ./state { State }

// A deal either starts from nothing, or adds the latecomers and leaves everyone else where they
// are.
pub type DealKind = afresh | latecomers

table DealKind.action(self) -> Action {
  :afresh     => :deal
  :latecomers => :add_latecomers
}

pub data Proposal { orange: List<Person>, blue: List<Person> }

// Nothing is saved until it's published. The same facts always give the same deal.
export query proposal(staff: Staff, db: State, now: Now, id: Text, kind: DealKind) -> Proposal {
  claim succeeds
    == (staff.role >= Role.organizer.rank()
      and db.games.row(id) is some(it)
      and is_ready_for(it, kind, now))

  // privacy.stet shows that no one-sided request affects this.
  claim if succeeds {
    db.games.row(id) is some(it) and result == proposal_of(db, deal(db, it, kind))
  }

  saved = access.game_for_asker(db, Asker(staff.id, staff.role, now), id, kind.action())
  proposal_of(db, deal(db, saved, kind))
}

// The sides are dealt again here, and those from the browser are only compared with them.
export mutation publish(
  _: Staff,
  edit db: State,
  edit tx: Tx,
  id: Text,
  kind: DealKind,
  seen: Seen<Proposal>,
) {
  // The rules in rules.stet pass a change that does nothing, so this says what has to be saved.
  claim if succeeds {
    (old db).games.row(id) is some(was)
      and db.games.row(id) is some(now)
      and identical(now, Game { ..was, sides: now.sides })
      and is_lawful(old db, was, kind, now.sides)
  }

  // An organizer who has seen the current deal can publish it, whenever there's one to make.
  claim if (old db).games.row(id) is some(was)
      and tx.role >= Role.organizer.rank()
      and is_ready_for(was, kind, tx.now)
      and seen.value == proposal_of(old db, deal(old db, was, kind)) {
    succeeds
  }

  // Nobody else sees a refusal, so it's decided before any request is read.
  claim if fails { deal never called }

  saved = access.game_for(db, tx, id, kind.action())
  sides = deal(db, saved, kind)
  seen.check_unchanged(
    proposal_of(db, sides),
    "The deal has changed since you saw it. Look again, and then publish.",
  )
  db.games.put(id, Game { ..saved, sides })
}

spec fn is_ready_for(saved: Game, kind: DealKind, now: Moment) -> Bool {
  if saved.is_called_off or saved.report is not none or saved.agreed is not none { return false }
  match kind {
    :afresh => saved.coming.size >= 3 and (saved.sides.is_empty() or now < saved.kickoff + 3h)
    :latecomers => not saved.sides.is_empty() and any id in saved.coming { not saved.sides.has(id) }
  }
}

spec fn is_lawful(db: State, was: Game, kind: DealKind, sides: Sides) -> Bool {
  every id: Text {
    stays = kind is :latecomers and was.sides.has(id)
    has_right_place = if stays {
      sides.get(id) == was.sides.get(id)
    } else {
      sides.has(id) == was.coming.has(id)
    }

    has_right_place
      and if db.friend_named_by(id) is some(friend)
          and db.friend_named_by(friend) == id
          and sides.has(id)
          and sides.has(friend) {
            sides.get(id) == sides.get(friend) or (stays and was.sides.has(friend))
          }
  }
}

// This reads everyone's requests, and lets nothing out but the sides.
pub fn deal(db: State, saved: Game, kind: DealKind) -> Sides {
  claim if kind is :afresh and saved.coming.size >= 3 { dealing.has_both_sides(result) }
  claim if kind is :latecomers and dealing.has_both_sides(saved.sides) {
    dealing.has_both_sides(result)
  }

  facts(db, saved, kind).sides()
}

pub fn facts(db: State, saved: Game, kind: DealKind) -> Deal {
  claim every id: Text { result.requests.get(id) == db.friend_named_by(id) }

  Deal {
    coming: saved.coming,
    staying: if kind is :latecomers { saved.sides } else { Map() },
    requests: db.all_requests(),
    ratings: ratings_before(db, saved),
    seed: db.seed_for(saved),
  }
}

fn ratings_before(db: State, saved: Game) -> Ratings {
  ratings.from_games(db.games.all().values().filter(other => other.kickoff < saved.kickoff))
}

pub fn proposal_of(db: State, sides: Sides) -> Proposal {
  Proposal { orange: team(db, sides, :orange), blue: team(db, sides, :blue) }
}

// A side's strength is the sum of the ratings of those on it who are coming.
pub data Strengths { orange: Int, blue: Int }

export query strengths(staff: Staff, db: State, id: Text) -> Strengths {
  saved = access.game_to_show(db, User.of_staff(staff), id)
  rated = ratings_before(db, saved)
  Strengths { orange: strength(saved, rated, :orange), blue: strength(saved, rated, :blue) }
}

fn strength(saved: Game, rated: Ratings, side: Side) -> Int {
  saved.coming.keys().filter(id => saved.sides.get(id) == side).sum(id => rated.for_player(id))
}

// A team is in alphabetical order, so that its order says nothing of who came as a pair.
pub fn team(db: State, sides: Sides, side: Side) -> List<Person> {
  claim every id: Text { result.any(it => it.id == id) == (sides.get(id) == side) }

  players.by_name(db, sides.keys().filter(id => sides[id] == side))
}
