import ./model { model_cells, model_distances, real_cells }

test "every ring matches a search of the model" {
  globe = Globe { size: each(1..=5) }
  model = model_cells(globe.size)
  cells = real_cells(globe, model)
  for i, center in cells {
    steps_away = model_distances(model, i)
    for radius in 0..=3 * globe.size + 1 {
      expected = steps_away.filter_map((j, steps) => if steps == radius { cells[j] } else { none })
      expect ring(globe, center, radius) == expected.sorted_by(cell => globe.address(cell))
    }
  }
}
