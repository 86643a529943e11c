// Finds the most even way to share groups of players between two sides.

// Some players, by how many they are and the sum of their ratings.
pub data Weight { size: Int = 0, strength: Int = 0 }

pub fn Weight.plus(self, other: Weight) -> Weight {
  Weight { size: @size + other.size, strength: @strength + other.strength }
}

pub fn Weight.minus(self, other: Weight) -> Weight {
  Weight { size: @size - other.size, strength: @strength - other.strength }
}

// Returns the positions of the groups that join the first side, which is already ahead by `lead`.
// No other choice makes the sides closer in size, or as close in size and closer in strength.
pub fn first_side(groups: [Weight], lead: Weight) -> List<Int> {
  var everyone = Weight {}
  for group in groups { everyone = everyone.plus(group) }

  last_group = reachable_totals(groups)
  var total = last_group.keys().min_by(taken => {
    gap = lead.plus(taken).minus(everyone.minus(taken))
    (gap.size.abs(), gap.strength.abs())
  }) else panic("taking no group is always a choice")

  var positions = List<Int>()
  while last_group[total] is some(position) {
    positions.push(position)
    total = total.minus(groups[position])
  }

  positions
}

// Maps each total that some of the groups add up to, to the last group in one such choice. Many
// choices share a total, so 40 players have some thousands of these, and not a trillion.
fn reachable_totals(groups: [Weight]) -> Map<Weight, Int?> {
  var last_group = Map<Weight, Int?>()
  last_group[Weight {}] = none
  for position, group in groups {
    for total in last_group.keys() { _ = last_group.get_or_insert(total.plus(group), position) }
  }

  last_group
}
