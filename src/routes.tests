import ./globe { Globe }
import ./model { Coasts, model_cells, model_distances, model_sea, real_cell, real_world }

test "every distance over land matches a search of the model" (coasts: Coasts) {
  globe = Globe { size: coasts.size }
  model = model_cells(globe.size)
  cells = model.map(cell => real_cell(globe, cell))
  sea = model_sea(coasts)
  world = real_world(globe, model, sea)
  for i, center in cells {
    expect world.is_land(center) == not sea.has(i)
    if sea.has(i) { continue }
    routes = Routes(world, center)
    expected = model_distances(model, i, sea)
    for j, cell in cells { expect routes.distance(cell) == expected.get(j) }
  }
}
