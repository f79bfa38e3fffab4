import ./model { model_cells, model_distances, real_cell }

test "every distance matches a search of the model" {
  globe = Globe { size: each(1..=6) }
  model = model_cells(globe.size)
  cells = model.map(cell => real_cell(globe, cell))
  for i, from in cells {
    expected = model_distances(model, i)
    for j, to in cells { expect distance(globe, from, to) == expected[j] }
  }
}
