import ./globe { Globe }
import ./model { Coasts, model_cells, model_distances, model_sea, real_cell, real_world }

type Picks = List<u8> where 2 <= it.size <= 12

test "the shares match a search of the model from each player" (coasts: Coasts, picks: Picks) {
  globe = Globe { size: coasts.size }
  model = model_cells(globe.size)
  sea = model_sea(coasts)
  land = List.filled_by(model.size, position => position).filter(position => not sea.has(position))
  if land.is_empty() { return }
  positions = Set.of(picks.map(pick => land[Int(pick) % land.size])).keys()
  steps_away = positions.map(from => model_distances(model, from, sea))

  var expected = Shares { by_player: List.filled(positions.size, 0), sea: sea.size }
  for cell in land {
    arrivals = steps_away.map(steps => steps.get(cell))
    least = steps_away.filter_map(steps => steps.get(cell)).min() else {
      expected.unreached += 1
      continue
    }

    if arrivals.count(steps => steps == least) > 1 {
      expected.shared += 1
    } else {
      expected.by_player[arrivals.find(some(least)) else panic("somebody is nearest")] += 1
    }
  }

  starts = positions.map(i => real_cell(globe, model[i]))
  expect divide(real_world(globe, model, sea), starts) == expected
}

test "a player on every cell has just that cell" {
  globe = Globe { size: 6 }
  starts = model_cells(globe.size).map(cell => real_cell(globe, cell))
  expect divide(World(globe), starts) == Shares { by_player: List.filled(362, 1) }
}
