// Deals players into two sides. balance.stet only proposes who goes where, and the claims here hold
// whatever it proposes.
import random
import ../share/football { Side, Sides }
import ./balance { Weight }
import ./ratings { Ratings }

// All that a deal depends on. Players go by their ids.
pub data Deal {
  coming: Set<Text>,
  staying: Sides = Map(),             // Those who already have a side, and keep it.
  requests: Map<Text, Text> = Map(),  // The friend whom each player named.
  ratings: Ratings = Ratings {},
  seed: Int = 0,  // This chooses among sides that are equally fair.
}

pub fn Deal.sides(self) -> Sides {
  // Everyone coming gets a side, and nobody else is added.
  claim every id: Text { result.has(id) == (@coming.has(id) or @staying.has(id)) }
  claim every id, side in @staying { result.get(id) == side }

  // A deal never splits two players who named each other.
  claim every a, b in @requests {
    if @requests.get(b) == a and result.has(a) and result.has(b) {
      result.get(a) == result.get(b) or (@staying.has(a) and @staying.has(b))
    }
  }

  orange_leaders = @orange_leaders()
  var sides = copy @staying
  for id in @coming {
    invariant every dealt, side in sides { side == @side_for(dealt, orange_leaders) }

    sides[id] = @side_for(id, orange_leaders)
  }

  sides
}

fn Deal.side_for(self, id: Str, orange_leaders: Set<Text>) -> Side {
  @fixed_side(id) else if orange_leaders.has(@leader(id)) { :orange } else { :blue }
}

// The friend whom this player named, if that friend named them too.
fn Deal.partner(self, id: Str) -> Text? {
  friend = try @requests.get(id)
  if @requests.get(friend) == id { friend } else { none }
}

// Two partners are dealt as one group, which goes by the first of their ids. One who isn't coming
// can't lead, since their id would change the shuffle, and so give away their request.
fn Deal.leader(self, id: Str) -> Text {
  if @partner(id) is some(friend) and @coming.has(friend) and friend < id { friend } else { id }
}

// The side that a player has to be on, since they or their partner are there already.
fn Deal.fixed_side(self, id: Str) -> Side? {
  if @staying.get(id) is some(side) { return side }
  @staying.get(try @partner(id))
}

fn Deal.orange_leaders(self) -> Set<Text> {
  var groups = Map<Text, Weight>(), orange_lead = Weight {}

  // Someone who has a side but is no longer coming adds nothing to its weight.
  for id in @coming {
    weight = Weight { size: 1, strength: @ratings.for_player(id) }
    match @fixed_side(id) {
      some(:orange) => orange_lead = orange_lead.plus(weight)
      some(:blue) => orange_lead = orange_lead.minus(weight)
      none => {
        leader = @leader(id)
        groups[leader] = weight.plus(groups.get(leader) else Weight {})
      }
    }
  }

  // Sorting first makes the deal the same whatever order people ticked in.
  var leaders = groups.keys().sorted(), rng = random.new(@seed)
  rng.shuffle(edit leaders)
  positions = balance.first_side(leaders.map(id => groups[id]), orange_lead)
  Set.of(positions.map(position => leaders[position]))
}
