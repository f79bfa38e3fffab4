import ./globe { Globe }
import ./model { Coasts, Terrain, model_cells, real_cells }

type Picks = List<u8> where 2 <= it.size <= 12

test "the shares match a search of the model from each player" (coasts: Coasts, picks: Picks) {
  terrain = Terrain(coasts)
  placed = terrain.place_players(picks) else return
  positions = Set.of(placed).keys()
  steps_away = positions.map(from => terrain.steps_from(from))

  var expected = Shares { by_player: List.filled(positions.size, 0), sea: terrain.sea.size }
  for cell in terrain.land {
    arrivals = steps_away.map(steps => steps.get(cell))
    least = steps_away.filter_map(steps => steps.get(cell)).min() else {
      expected.unreached += 1
      continue
    }

    if arrivals.count(steps => steps == least) > 1 {
      expected.shared += 1
    } else {
      expected.by_player[arrivals.find(some(least)) else panic("somebody is nearest")] += 1
    }
  }

  expect divide(terrain.world, terrain.cells_at(positions)) == expected
}

test "a player on every cell has just that cell" {
  globe = Globe { size: 6 }
  starts = real_cells(globe, model_cells(globe.size))
  expect divide(World(globe), starts) == Shares { by_player: List.filled(362, 1) }
}
