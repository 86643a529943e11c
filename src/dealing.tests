type Rating = Int where 0 <= it <= 300
type Seat = Int where 0 <= it <= 7

// One generated player. With `is_returned`, their friend names them too.
data Entrant { rating: Rating, friend: Seat?, is_returned: Bool, status: Status }

// Someone who has dropped out holds a side, and has unticked since.
type Status = coming | staying(Side) | dropped_out(Side) | away

fn deal_of(entrants: [Entrant], seed: Int) -> Deal {
  var deal = Deal { coming: Set(), seed }
  for seat, entrant in entrants[..min(entrants.size, 8)] {
    id: Text = "{seat}"
    if entrant.status is :coming | :staying(_) { _ = deal.coming.add(id) }
    if entrant.status is :staying(side) | :dropped_out(side) { deal.staying[id] = side }
    deal.ratings.known[id] = entrant.rating
    if entrant.friend is some(friend) {
      deal.requests[id] = "{friend}"
      if entrant.is_returned { deal.requests["{friend}"] = id }
    }
  }

  deal
}

// Few drawn deals have many players to place, so each is also tried with everyone coming, and
// afresh.
fn deals_of(entrants: [Entrant], seed: Int) -> List<Deal> {
  drawn = deal_of(entrants, seed)
  coming = Set.of(drawn.ratings.known.keys())
  [drawn, Deal { ..drawn, coming }, Deal { ..drawn, coming, staying: Map() }]
}

// How far apart the sides are in size, and in strength, counting only those who are coming.
fn gaps(deal: Deal, sides: Sides) -> (Int, Int) {
  var size = 0, strength = 0
  for id in deal.coming {
    sign = if sides[id] is :orange { 1 } else { -1 }
    size += sign
    strength += sign * deal.ratings.known[id]
  }

  (size.abs(), strength.abs())
}

fn is_lawful(deal: Deal, sides: Sides) -> Bool {
  for a, b in deal.requests {
    are_bound = deal.requests.get(b) == a and not (deal.staying.has(a) and deal.staying.has(b))
    if are_bound and sides.has(a) and sides.has(b) and sides[a] != sides[b] { return false }
  }

  deal.staying.all((id, side) => sides[id] == side)
}

fn every_split(ids: [Text]) -> List<Sides> {
  List.filled_by(1 << ids.size, bits => {
    var sides: Sides = Map()
    for i, id in ids {
      sides[id] = if (bits >> i) % 2 == 0 { :orange } else { :blue }
    }

    sides
  })
}

test "no lawful split is fairer than the deal" (entrants: List<Entrant>, seed: u8) {
  for deal in deals_of(entrants, seed) {
    ids = Set.of(deal.coming.keys() + deal.staying.keys()).keys()
    lawful = every_split(ids).filter(sides => is_lawful(deal, sides))
    expect lawful.has(deal.sides())
    expect lawful.map(sides => gaps(deal, sides)).min() == gaps(deal, deal.sides())
  }
}

test "a request that isn't mutual changes nothing" (entrants: List<Entrant>, seed: u8) {
  for deal in deals_of(entrants, seed) {
    var only_mutual = copy deal
    only_mutual.requests.retain((a, b) => deal.requests.get(b) == a)
    expect only_mutual.sides() == deal.sides()
  }
}

test "the request of someone who isn't playing changes nothing" (
  entrants: List<Entrant>,
  seed: u8,
) {
  deal = deal_of(entrants, seed)
  var only_players = copy deal
  only_players.requests.retain((id, _) => deal.coming.has(id) or deal.staying.has(id))
  expect only_players.sides() == deal.sides()
}

test "unless friends make the sides less even, the same sides could be dealt with no requests" (
  entrants: List<Entrant>,
  seed: u8,
) {
  for deal in deals_of(entrants, seed) {
    (sides, plain) = (deal.sides(), Deal { ..deal, requests: Map() })
    if gaps(deal, sides) == gaps(plain, plain.sides()) { expect can_come_out_as(plain, sides) }
  }
}

// A split of eight players that can come out does so for at least one seed in 140.
fn can_come_out_as(deal: Deal, sides: Sides) -> Bool {
  for seed in 0..3000 {
    if (Deal { ..deal, seed }).sides() == sides { return true }
  }

  false
}

fn rated(ratings: [Int], seed: Int = 0) -> Deal {
  var deal = Deal { coming: Set(), seed }
  for i, rating in ratings {
    _ = deal.coming.add("{i}")
    deal.ratings.known["{i}"] = rating
  }

  deal
}

test "three pairs of friends play four against two" {
  var deal = rated([100, 100, 100, 100, 300, 300])
  for i in 0..6 { deal.requests["{i}"] = "{i ^ 1}" }
  expect gaps(deal, deal.sides()) == (2, 200)
}

test "the sides don't give away that a friend who is away has named you back" {
  var deal = rated([150, 150, 150, 150, 150], seed: each(0..4))
  _ = deal.coming.swap_remove("0")
  deal.requests["4"] = "0"
  one_sided = deal.sides()
  deal.requests["0"] = "4"
  expect deal.sides() == one_sided
}

test "the colors don't give away which of three players are friends" {
  plain = List.filled_by(50, seed => rated([150, 150, 150], seed).sides())
  var deal = rated([150, 150, 150], seed: each(0..4))
  (deal.requests["0"], deal.requests["1"]) = ("1", "0")
  expect plain.has(deal.sides())
}

test "a latecomer fills the gap that someone has left" {
  var deal = rated([100, 100, 100, 100])
  (short, full) = each((Side.orange, Side.blue), (Side.blue, Side.orange))
  for id in ["0", "gone"] { deal.staying[id] = short }
  for id in ["1", "2"] { deal.staying[id] = full }
  expect deal.sides()["3"] == short
}

test "a newcomer is dealt at the usual rating" {
  var deal = rated([300, 100, 200], seed: each(0..5))
  _ = deal.coming.add("new")
  deal.ratings.usual = 200
  expect deal.sides()["new"] == deal.sides()["2"]
}

test "players who are level get different sides from week to week" {
  level = List.filled(12, 150)
  expect rated(level, seed: 1).sides() != rated(level, seed: 2).sides()
}

test "a crowd of 40 is dealt evenly" {
  deal = rated(List.filled_by(40, i => i * i % 301))
  expect gaps(deal, deal.sides()) <= (0, 1)
}
