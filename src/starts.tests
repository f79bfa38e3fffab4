import ./globe { Globe }
import ./model { Coasts, model_cells, model_distances, model_sea, real_cell, real_world }
import ./steps

type Tolerance = Int where 0 <= it <= 3

// With the first two players, that's one for each of the 42 cells at size 2.
type MorePlayers = List<u8> where it.size <= 40

// With few players, it's likelier that each is alone on an island.
type FewPlayers = List<u8> where 2 <= it.size <= 6

fn cells_at(globe: Globe, addresses: [Int]) -> List<Cell> {
  addresses.map(address => globe.cell(address) else panic("it's in range"))
}

test "the twelve pentagons are evenly spaced" {
  globe = Globe { size: each(1, 4, 1_000_000) }
  spacing = judge(World(globe), steps.pentagons(globe), 0)
  expect spacing.is_even()
  expect spacing.rivals[0] == [1, 1, 1, 1, 1, 2, 2, 2, 2, 2, 3].map(edges => edges * globe.size)
}

test "a player between two others is squeezed, though all have equally near rivals" {
  globe = Globe { size: 3 }
  starts = cells_at(globe, [0, 3, 12])
  expect judge(World(globe), starts, 2).spreads == [some(0), some(3)]
  expect not judge(World(globe), starts, 2).is_even()
  expect judge(World(globe), starts, 3).is_even()
  expect judge(World(globe), starts, 0, nearest: 1).is_even()
}

test "the verdict matches a search of the model" (
  first: u8,
  second: u8,
  more: MorePlayers,
  tolerance: Tolerance,
) {
  set_time_limit(120s)
  globe = Globe { size: 2 }
  model = model_cells(globe.size)
  positions = ([first, second] + more).map(pick => Int(pick) % model.size)
  expected = positions.map(from => {
    steps_away = model_distances(model, from)
    var steps = positions.map(to => steps_away[to]).sorted()
    _ = steps.remove(0)  // This is the player's own start.
    steps
  })

  spacing = judge(World(globe), positions.map(i => real_cell(globe, model[i])), tolerance)
  expect spacing.rivals == expected
  expect spacing.spreads == List.filled_by(positions.size - 1, rank => {
    column = expected.map(steps => steps[rank]).sorted()
    some(column[column.size - 1] - column[0])
  })

  expect spacing.is_even() == expected.all(a => expected.all(b => every i in 0..a.size {
    (a[i] - b[i]).abs() <= tolerance
  }))
}

test "the verdict over land matches a search of the model" (
  coasts: Coasts,
  picks: FewPlayers,
  tolerance: Tolerance,
) {
  globe = Globe { size: coasts.size }
  model = model_cells(globe.size)
  sea = model_sea(coasts)
  land = List.filled_by(model.size, position => position).filter(position => not sea.has(position))
  if land.is_empty() { return }
  positions = picks.map(pick => land[Int(pick) % land.size])
  expected = positions.map(from => {
    steps_away = model_distances(model, from, sea)
    var steps = positions.filter_map(to => steps_away.get(to)).sorted()
    _ = steps.remove(0)  // This is the player's own start.
    steps
  })

  spreads = List.filled_by(positions.size - 1, rank => {
    column = expected.filter_map(steps => steps.get(rank)).sorted()
    if column.is_empty() { return some(0) }
    if column.size == positions.size { some(column[column.size - 1] - column[0]) } else { none }
  })

  starts = positions.map(i => real_cell(globe, model[i]))
  world = real_world(globe, model, sea)
  is_even = spreads.all(spread => spread is some(steps) and steps <= tolerance)
  nobody_meets = expected.sum(steps => steps.size) == 0
  expect judge(world, starts, tolerance) == Spacing {
    rivals: expected,
    spreads,
    verdict: if nobody_meets { :no_reach } else if is_even { :even } else { :wide_spread },
  }

  for nearest in 1..=positions.size {
    shown = spreads.first_items(nearest)
    var verdict = Verdict.even
    if spreads.has(none) { verdict = :unequal_reach }
    if shown.any(spread => spread is none or (spread is some(steps) and steps > tolerance)) {
      verdict = :wide_spread
    }

    if nobody_meets { verdict = :no_reach }
    expect judge(world, starts, tolerance, nearest)
      == Spacing { rivals: expected, spreads: shown, verdict }
  }
}
