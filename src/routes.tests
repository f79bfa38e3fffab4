import ./globe { Globe }
import ./steps { Pose, can_step }
import ./model { Coasts, model_cells, model_distances, model_sea, real_cell, real_world }

test "distances, paths and rings over land match a search of the model" (coasts: Coasts) {
  clockwise: List<Heading> = [:ne, :e, :se, :sw, :w, :nw]
  globe = Globe { size: coasts.size }
  model = model_cells(globe.size)
  cells = model.map(cell => real_cell(globe, cell))
  sea = model_sea(coasts)
  world = real_world(globe, model, sea)
  for i, center in cells {
    expect world.is_land(center) == not sea.has(i)
    if sea.has(i) { continue }
    routes = Routes(world, center)
    steps_away = Map.of_pairs(model_distances(model, i, sea).map((j, away) => (cells[j], away)))
    for cell in cells {
      expect routes.distance(cell) == steps_away.get(cell)
      expect routes.heading(cell) == clockwise.first_where(heading => {
        can_step(globe, Pose { cell, heading })
          and steps_away.get(cell) is some(here)
          and steps_away.get(neighbor(globe, cell, heading)) is some(there)
          and there < here
      })
    }

    for radius in 0..=(steps_away.values().max() else panic("the center is reached")) + 1 {
      expected = steps_away.filter_map((cell, away) => if away == radius { cell } else { none })
      expect routes.ring(radius) == expected.sorted_by(cell => globe.address(cell))
    }
  }
}
