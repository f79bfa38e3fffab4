// Why a player's row of steps, which is all that `judge` looks at, tells the truth about their
// rivals: how many they can reach, and how many are within some reach.
part of starts

proof fn sorted_steps_within_reach_come_first(sorted: [Int], reach: Int) {
  require sorted.is_sorted()
  claim every rank, steps in sorted {
    (steps <= reach) == (rank < sorted.count(each => each <= reach))
  }

  if sorted.size > 0 {
    sorted_steps_within_reach_come_first(sorted[..sorted.size - 1], reach)
  }
}

proof fn row_counts_the_rivals_within(world: World, starts: [Cell], player: Size, reach: Int) {
  require player < starts.size, every start in starts { world.is_land(start) }
  claim steps_to_rivals(world, starts, player).count(steps => steps <= reach)
    == rivals_within(world, starts, player, reach)

  distances_count_the_cells_within(world, starts[player], rivals_of(starts, player), reach)
}

proof fn distances_count_the_cells_within(world: World, from: Cell, cells: [Cell], reach: Int) {
  require world.is_land(from), every cell in cells { world.is_land(cell) }
  claim cells.filter_map(cell => distance(world, from, cell)).count(steps => steps <= reach)
    == cells.count(cell => is_within_reach(world, from, cell, reach))

  if cells.size > 0 {
    distances_count_the_cells_within(world, from, cells[..cells.size - 1], reach)
  }
}

proof fn row_counts_the_rivals_reached(world: World, starts: [Cell], player: Size) {
  require player < starts.size, every start in starts { world.is_land(start) }
  claim steps_to_rivals(world, starts, player).size == rivals_reached(world, starts, player)

  distances_count_the_cells_reached(world, starts[player], rivals_of(starts, player))
}

proof fn distances_count_the_cells_reached(world: World, from: Cell, cells: [Cell]) {
  require world.is_land(from), every cell in cells { world.is_land(cell) }
  claim cells.filter_map(cell => distance(world, from, cell)).size
    == cells.count(cell => distance(world, from, cell) is not none)

  if cells.size > 0 {
    distances_count_the_cells_reached(world, from, cells[..cells.size - 1])
  }
}

proof fn first_in_row_is_a_rival(world: World, starts: [Cell], player: Size) {
  require starts.size >= 2, player < starts.size, every start in starts { world.is_land(start) }
  claim if steps_to_rivals(world, starts, player).first() is some(least) {
    any i in 0..starts.size {
      i != player and distance(world, starts[player], starts[i]) == least
    }
  }
}
