import ./steps { Pose, can_step }
import ./model { Coasts, Terrain }

test "distances, paths and rings over land match a search of the model" (coasts: Coasts) {
  clockwise: List<Heading> = [:ne, :e, :se, :sw, :w, :nw]
  terrain = Terrain(coasts)
  world = terrain.world
  globe = world.globe
  cells = terrain.cells
  for i, center in cells {
    expect world.is_land(center) == not terrain.sea.has(i)
    if terrain.sea.has(i) { continue }
    routes = Routes(world, center)
    steps_away = Map.of_pairs(terrain.steps_from(i).map((j, away) => (cells[j], away)))
    for cell in cells {
      expect routes.distance(cell) == steps_away.get(cell)
      expect routes.heading(cell) == clockwise.first_where(heading => {
        can_step(globe, Pose { cell, heading })
          and steps_away.get(cell) is some(here)
          and steps_away.get(neighbor(globe, cell, heading)) is some(there)
          and there < here
      })
    }

    for radius in 0..=(steps_away.values().max() else panic("the center is reached")) + 1 {
      expected = steps_away.filter_map((cell, away) => if away == radius { cell } else { none })
      expect routes.ring(radius) == expected.sorted_by(cell => globe.address(cell))
    }
  }
}
