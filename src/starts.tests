import ./globe { Globe }
import ./model { Coasts, Terrain }
import ./steps

type Tolerance = Int where 0 <= it <= 3

// With the first two players, that's one for each of the 42 cells at size 2.
type MorePlayers = List<u8> where it.size <= 40

// With few players, it's likelier that each is alone on an island.
type FewPlayers = List<u8> where 2 <= it.size <= 6

test "the twelve pentagons are evenly spaced" {
  globe = Globe { size: each(1, 4, 1_000_000) }
  spacing = judge(World(globe), steps.pentagons(globe), 0)
  expect spacing.is_even()
  expect spacing.rivals[0] == [1, 1, 1, 1, 1, 2, 2, 2, 2, 2, 3].map(edges => edges * globe.size)
}

test "a player between two others is squeezed, though all have equally near rivals" {
  globe = Globe { size: 3 }
  starts = [0, 3, 12].map(address => globe.cell(address) else panic("it's in range"))
  expect judge(World(globe), starts, 2).spreads == [some(0), some(3)]
  expect not judge(World(globe), starts, 2).is_even()
  expect judge(World(globe), starts, 3).is_even()
  expect judge(World(globe), starts, 0, nearest: 1).is_even()
}

// What `judge` should say, going by a search of the model from each player.
fn model_spacing(
  terrain: Terrain,
  positions: [Int],
  tolerance: Tolerance,
  nearest: RivalCount? = none,
) -> Spacing {
  rivals = positions.map(from => {
    steps_away = terrain.steps_from(from)
    var steps = positions.filter_map(to => steps_away.get(to)).sorted()
    _ = steps.remove(0)  // This is the player's own start.
    steps
  })

  spreads = List.filled_by(positions.size - 1, rank => {
    column = rivals.filter_map(steps => steps.get(rank)).sorted()
    if column.is_empty() { return some(0) }
    if column.size == positions.size { some(column[column.size - 1] - column[0]) } else { none }
  })

  shown = spreads.first_items(nearest else spreads.size)
  var verdict = Verdict.even
  if spreads.has(none) { verdict = :unequal_reach }
  if shown.any(spread => spread is none or (spread is some(steps) and steps > tolerance)) {
    verdict = :wide_spread
  }

  if rivals.sum(steps => steps.size) == 0 { verdict = :no_reach }
  Spacing { rivals, spreads: shown, verdict }
}

test "the verdict matches a search of the model" (
  first: u8,
  second: u8,
  more: MorePlayers,
  tolerance: Tolerance,
) {
  set_time_limit(120s)
  terrain = Terrain(Coasts { size: 2, flooded: 0, seed: 0 })
  positions = terrain.place_players([first, second] + more) else panic("it's all land")
  expected = model_spacing(terrain, positions, tolerance)
  spacing = judge(terrain.world, terrain.cells_at(positions), tolerance)
  expect spacing == expected
  expect spacing.is_even() == expected.rivals.all(a => {
    expected.rivals.all(b => every i in 0..a.size { (a[i] - b[i]).abs() <= tolerance })
  })
}

test "the verdict over land matches a search of the model" (
  coasts: Coasts,
  picks: FewPlayers,
  tolerance: Tolerance,
) {
  terrain = Terrain(coasts)
  positions = terrain.place_players(picks) else return
  starts = terrain.cells_at(positions)
  expect judge(terrain.world, starts, tolerance) == model_spacing(terrain, positions, tolerance)
  for nearest in 1..=positions.size {
    expect judge(terrain.world, starts, tolerance, nearest)
      == model_spacing(terrain, positions, tolerance, nearest)
  }
}
