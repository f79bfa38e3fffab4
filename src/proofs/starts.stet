// Why a player's row of steps, which is all that `judge` looks at, tells the truth about their
// rivals: how many they can reach, how many are within some reach, and which is nearest.
part of starts

proof fn sorted_steps_within_reach_come_first(sorted: [Int], reach: Int) {
  require sorted.is_sorted()
  claim every rank, steps in sorted {
    (steps <= reach) == (rank < sorted.count(each => each <= reach))
  }

  if sorted.size > 0 {
    sorted_steps_within_reach_come_first(sorted[..sorted.size - 1], reach)
  }
}

proof fn listed_steps_count_the_rivals(world: World, starts: [Cell], player: Size, reach: Int) {
  require player < starts.size, every start in starts { world.is_land(start) }
  claim steps_to_rivals(world, starts, player).size == rivals_reached(world, starts, player)
  claim steps_to_rivals(world, starts, player).count(steps => steps <= reach)
    == rivals_within(world, starts, player, reach)

  others = starts[..player] + starts[player + 1..]
  found_steps_count_the_rivals(world, starts[player], others, reach)
}

proof fn found_steps_count_the_rivals(world: World, from: Cell, rivals: [Cell], reach: Int) {
  require world.is_land(from), every rival in rivals { world.is_land(rival) }

  spec found = rivals.filter_map(rival => distance(world, from, rival))
  claim found.size == rivals.count(rival => distance(world, from, rival) is not none)
  claim found.count(steps => steps <= reach)
    == rivals.count(rival => is_within_reach(world, from, rival, reach))

  if rivals.size > 0 {
    found_steps_count_the_rivals(world, from, rivals[..rivals.size - 1], reach)
  }
}

proof fn nearest_rival_is_first(world: World, starts: [Cell], player: Size) {
  require starts.size >= 2, player < starts.size, every start in starts { world.is_land(start) }
  claim every i in 0..starts.size {
    if i != player and distance(world, starts[player], starts[i]) is some(steps) {
      steps_to_rivals(world, starts, player).first() is some(least) and least <= steps
    }
  }

  claim if steps_to_rivals(world, starts, player).first() is some(least) {
    any i in 0..starts.size {
      i != player and distance(world, starts[player], starts[i]) == least
    }
  }

  others = starts[..player] + starts[player + 1..]
  unsorted = others.filter_map(rival => distance(world, starts[player], rival))
  sorted = steps_to_rivals(world, starts, player)
  prove every steps in unsorted { sorted.has(steps) and sorted[0] <= steps }
}
