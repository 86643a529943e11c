// Finds the most even way to share groups of players between two sides.

// Some players, by how many they are and the sum of their ratings.
pub data Weight { size: Int = 0, strength: Int = 0 }

pub fn Weight.plus(self, other: Weight) -> Weight {
  Weight { size: @size + other.size, strength: @strength + other.strength }
}

pub fn Weight.minus(self, other: Weight) -> Weight {
  Weight { size: @size - other.size, strength: @strength - other.strength }
}

// Returns the positions of the groups that join the first side, which is already ahead by `lead`.
// No other choice makes the sides closer in size, or as close in size and closer in strength.
pub fn first_side(groups: [Weight], lead: Weight) -> List<Int> {
  claim every position in result { 0 <= position < groups.size }
  claim every other: List<Int> { gaps(groups, lead, result) <= gaps(groups, lead, other) }

  // If the sides start level, each gets a group.
  claim if starts_level(groups, lead) {
    not result.is_empty() and any position in 0..groups.size { not result.has(position) }
  }

  var everyone = Weight {}
  for group in groups { everyone = everyone.plus(group) }

  last_group = reachable_totals(groups)
  var total = last_group.keys().min_by(taken => {
    gap = lead.plus(taken).minus(everyone.minus(taken))
    (gap.size.abs(), gap.strength.abs())
  }) else panic("taking no group is always a choice")

  spec best = total
  var positions = List<Int>()
  while last_group[total] is some(position) {
    invariant last_group.has(total)
    invariant every taken in positions { (last_group[total] else -1) < taken < groups.size }
    invariant size_of(groups, positions) + total.size == best.size
    invariant strength_of(groups, positions) + total.strength == best.strength

    proof taking_one_more(groups, positions, position)
    positions.push(position)
    total = total.minus(groups[position])
  }

  proof best_choice_splits(groups, lead, positions)
  positions
}

// Maps each total that some of the groups add up to, to the last group in one such choice. Many
// choices share a total, so 40 players have some thousands of these, and not a trillion.
fn reachable_totals(groups: [Weight]) -> Map<Weight, Int?> {
  claim leads_back(result, groups)
  claim every choice: List<Int> {
    has_total(result, size_of(groups, choice), strength_of(groups, choice))
  }

  var last_group = Map<Weight, Int?>()
  last_group[Weight {}] = none
  for position, group in groups {
    invariant leads_back(last_group, groups[..position])
    invariant every choice: List<Int> {
      has_total(
        last_group,
        size_of(groups[..position], choice),
        strength_of(groups[..position], choice),
      )
    }

    spec earlier = last_group
    totals = last_group.keys()
    for done, total in totals {
      invariant every known, last in earlier { last_group.get(known) == some(last) }
      invariant leads_back(last_group, groups[..position + 1])
      invariant every known in totals[..done] {
        has_total(last_group, known.size + group.size, known.strength + group.strength)
      }

      _ = last_group.get_or_insert(total.plus(group), position)
    }
  }

  last_group
}

// ## For the proofs

// How far apart the sides are in size and in strength, if the first takes the chosen groups.
spec fn gaps(groups: [Weight], lead: Weight, choice: [Int]) -> (Int, Int) {
  size = lead.size + 2 * size_of(groups, choice) - groups.sum(it => it.size)
  strength = lead.strength + 2 * strength_of(groups, choice) - groups.sum(it => it.strength)
  (max(size, -size), max(strength, -strength))
}

spec fn starts_level(groups: [Weight], lead: Weight) -> Bool {
  lead.size == 0 and groups.size >= 2 and groups.all(group => group.size > 0)
}

spec fn size_of(groups: [Weight], choice: [Int]) -> Int {
  last = groups.last() else return 0
  size_of(groups[..groups.size - 1], choice)
    + if choice.has(groups.size - 1) { last.size } else { 0 }
}

spec fn strength_of(groups: [Weight], choice: [Int]) -> Int {
  last = groups.last() else return 0
  strength_of(groups[..groups.size - 1], choice)
    + if choice.has(groups.size - 1) { last.strength } else { 0 }
}

spec fn has_total(last_group: Map<Weight, Int?>, size: Int, strength: Int) -> Bool {
  any total, _ in last_group { total.size == size and total.strength == strength }
}

// Taking a total's last group off it leaves a total of earlier groups, so none is used twice.
spec fn leads_back(last_group: Map<Weight, Int?>, groups: [Weight]) -> Bool {
  every total, last in last_group {
    match last {
      none => total == Weight {}
      some(position) => 0 <= position < groups.size and any rest, before in last_group {
        (before else -1) < position
          and rest.size + groups[position].size == total.size
          and rest.strength + groups[position].strength == total.strength
      }
    }
  }
}

proof fn taking_one_more(groups: [Weight], choice: [Int], position: Int) {
  require position >= 0 and not choice.has(position)

  spec added = groups.get(position) else Weight {}
  claim size_of(groups, choice + [position]) == size_of(groups, choice) + added.size
  claim strength_of(groups, choice + [position]) == strength_of(groups, choice) + added.strength

  if groups.size > 0 { taking_one_more(groups[..groups.size - 1], choice, position) }
}

// Taking just the first group is more even than taking none of them, or all.
proof fn best_choice_splits(groups: [Weight], lead: Weight, best: [Int]) {
  claim if starts_level(groups, lead) and gaps(groups, lead, best) <= gaps(groups, lead, [0]) {
    not best.is_empty() and any position in 0..groups.size { not best.has(position) }
  }

  if not starts_level(groups, lead) { return }
  none_or_all(groups, best)
  none_or_all(groups, [])
  taking_one_more(groups, [], 0)
}

proof fn none_or_all(groups: [Weight], choice: [Int]) {
  claim if choice.is_empty() { size_of(groups, choice) == 0 }
  claim if every position in 0..groups.size { choice.has(position) } {
    size_of(groups, choice) == groups.sum(it => it.size)
  }

  if groups.size > 0 { none_or_all(groups[..groups.size - 1], choice) }
}
