import ./model { ModelCell, model_cells, real_cells }
import ./steps

fn spots_of(cell: ModelCell) -> List<Spot> {
  cell.spots.map(((face, apex, west, east)) => Spot { face, apex, west, east })
}

test "cells, faces and neighbors match the model" {
  globe = Globe { size: each(1..=7) }
  model = model_cells(globe.size)
  cells = real_cells(globe, model)
  expect cells.map(cell => globe.address(cell)).sorted()
    == List.filled_by(globe.cell_count(), i => i)
  expect model.count(cell => cell.neighbors.size == 5) == 12

  for i, cell in cells {
    expect spots_of(model[i]).all(spot => spot.cell(globe) == cell)
    expect spots(globe, cell) == spots_of(model[i])

    neighbors = steps.exits(globe, cell).map(heading => steps.neighbor(globe, cell, heading))
    expect neighbors.size == model[i].neighbors.size
    expect model[i].neighbors.all(j => neighbors.has(cells[j]))
  }
}
