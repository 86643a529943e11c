// Deals players into two sides. balance.stet only proposes where each group goes, so it can't
// split friends or leave anyone out.
import random
import ../share/football { Side, Sides }
import ./balance { Weight }
import ./ratings { Ratings }

// All that a deal depends on. Players go by their ids.
pub data Deal {
  coming: Set<Text>,
  staying: Sides = Map(),             // Those who already have a side, and keep it.
  requests: Map<Text, Text> = Map(),  // The friend whom each player named.
  ratings: Ratings = Ratings {},
  seed: Int = 0,  // This chooses among sides that are equally fair.
}

pub fn Deal.sides(self) -> Sides {
  // Everyone coming gets a side, and nobody else is added.
  claim every id: Text { result.has(id) == (@coming.has(id) or @staying.has(id)) }
  claim every id, side in @staying { result.get(id) == side }

  // A deal never splits two players who named each other.
  claim every a, b in @requests {
    if @requests.get(b) == a and result.has(a) and result.has(b) {
      result.get(a) == result.get(b) or (@staying.has(a) and @staying.has(b))
    }
  }

  // A full deal of three or more leaves neither side empty.
  claim if @staying.is_empty() and @coming.size >= 3 { has_both_sides(result) }

  // The page is sent the sides in this order, so it mustn't say who came as a pair.
  claim result.keys() == @staying.keys() + @coming.keys().filter(id => not @staying.has(id))

  // Requests reach the balancing only through the cards.
  claim choose_orange(@cards(), @seed) returns _
  claim every id, side in result { side == @side_for(id, choose_orange(@cards(), @seed)) }

  orange_leaders = @orange_leaders()
  var sides = copy @staying
  for id in @coming {
    invariant every dealt, side in sides { side == @side_for(dealt, orange_leaders) }

    sides[id] = @side_for(id, orange_leaders)
  }

  sides
}

// No request makes any difference, unless it's mutual and both players are in the deal.
pub proof fn only_mutual_requests_count(deal: Deal, other: Deal) {
  require identical(other, Deal { ..deal, requests: other.requests })
  require every a: Text {
    every b: Text { deal.binds(a, b) == other.binds(a, b) }
  }

  claim if deal.sides() returns ours and other.sides() returns theirs {
    ours == theirs and ours.keys() == theirs.keys()
  }

  prove every id in deal.coming { deal.card(id) == other.card(id) }
  prove identical(deal.cards(), other.cards())
}

pub spec fn Deal.binds(self, a: Str, b: Str) -> Bool {
  @requests.get(a) == b
    and @requests.get(b) == a
    and (@coming.has(a) or @staying.has(a))
    and (@coming.has(b) or @staying.has(b))
}

pub spec fn has_both_sides(sides: Sides) -> Bool {
  sides.values().has(:orange) and sides.values().has(:blue)
}

fn Deal.side_for(self, id: Str, orange_leaders: Set<Text>) -> Side {
  @fixed_side(id) else if orange_leaders.has(@leader(id)) { :orange } else { :blue }
}

// The friend whom this player named, if that friend named them too.
fn Deal.partner(self, id: Str) -> Text? {
  friend = try @requests.get(id)
  if @requests.get(friend) == id { friend } else { none }
}

// Two partners are dealt as one group, which goes by the first of their ids. One who isn't coming
// can't lead, since their id would change the shuffle, and so give away their request.
fn Deal.leader(self, id: Str) -> Text {
  if @partner(id) is some(friend) and @coming.has(friend) and friend < id { friend } else { id }
}

// The side that a player has to be on, since they or their partner are there already.
fn Deal.fixed_side(self, id: Str) -> Side? {
  if @staying.get(id) is some(side) { return side }
  @staying.get(try @partner(id))
}

// All that the balancing is told about a player.
data Card { leader: Text, fixed_side: Side?, rating: Int }

fn Deal.card(self, id: Str) -> Card {
  Card { leader: @leader(id), fixed_side: @fixed_side(id), rating: @ratings.for_player(id) }
}

// Someone who has a side but is no longer coming adds nothing to its weight.
fn Deal.cards(self) -> List<Card> { @coming.keys().map(id => @card(id)) }

fn Deal.orange_leaders(self) -> Set<Text> {
  claim if @staying.is_empty() and @coming.size >= 3 {
    (any id in @coming { result.has(@leader(id)) })
      and any id in @coming { not result.has(@leader(id)) }
  }

  cards = @cards()

  // No three players are in one group.
  prove if cards.size >= 3 {
    cards[0].leader != cards[1].leader or cards[0].leader != cards[2].leader
  }

  choose_orange(cards, @seed)
}

fn choose_orange(cards: [Card], seed: Int) -> Set<Text> {
  claim if has_two_free_groups(cards) {
    (any card in cards { result.has(card.leader) })
      and any card in cards { not result.has(card.leader) }
  }

  (groups, orange_lead) = weigh(cards)
  var rng = random.new(seed)
  leaders = shuffled(groups.keys(), edit rng)

  // The leaders are those of the free cards, once each.
  prove every i, a in leaders {
    every j, b in leaders { i == j or a != b }
  }

  prove every id: Text { leaders.has(id) == groups.has(id) }
  prove every id in leaders {
    any card in cards { card.leader == id }
  }

  prove every card in cards { card.fixed_side is not none or leaders.has(card.leader) }
  weights = leaders.map(id => groups[id])

  // How the balancing breaks a tie depends on who came as a pair, so a toss hides which side it
  // took first.
  is_orange_first = rng.below(2) == 0
  lead = if is_orange_first { orange_lead } else { Weight {}.minus(orange_lead) }
  positions = balance.first_side(weights, lead)
  chosen = Set.of(positions.map(position => leaders[position]))

  // So a position that's left out is a player who is left out.
  prove every id in chosen {
    any position in positions { leaders[position] == id }
  }

  prove every position, id in leaders { chosen.has(id) == positions.has(position) }
  prove if not positions.is_empty() { chosen.has(leaders[positions[0]]) }
  if is_orange_first { chosen } else { Set.of(leaders.filter(id => not chosen.has(id))) }
}

// Sorting first makes the deal the same whatever order people ticked in.
fn shuffled(ids: [Text], edit rng: random.Rng) -> List<Text> {
  claim is_permutation(result, ids)

  var order = ids.sorted()
  rng.shuffle(edit order)
  order
}

spec fn has_two_free_groups(cards: [Card]) -> Bool {
  cards.all(card => card.fixed_side is none)
    and any card in cards { card.leader != cards[0].leader }
}

// Returns each free group's weight by its leader, and how far orange is ahead without them.
fn weigh(cards: [Card]) -> (Map<Text, Weight>, Weight) {
  claim every _, group in result.0 { group.size > 0 }
  claim every id: Text {
    result.0.has(id) == any card in cards { card.fixed_side is none and card.leader == id }
  }

  claim if cards.all(card => card.fixed_side is none) { result.1.size == 0 }

  var groups = Map<Text, Weight>(), orange_lead = Weight {}
  for card in cards {
    weight = Weight { size: 1, strength: card.rating }
    match card.fixed_side {
      some(:orange) => orange_lead = orange_lead.plus(weight)
      some(:blue) => orange_lead = orange_lead.minus(weight)
      none => groups[card.leader] = weight.plus(groups.get(card.leader) else Weight {})
    }
  }

  (groups, orange_lead)
}
