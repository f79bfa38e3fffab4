import ./model { model_cell_on_left, model_cells, real_cells }

test "a straight walk that meets no pentagon circles the globe in five edges' length" {
  globe = Globe { size: each(2..=5) }
  var walks_tried = 0
  for address in 0..globe.cell_count() {
    cell = globe.cell(address) else panic("it's in range")
    for heading in steps.exits(globe, cell) {
      start = Pose { cell, heading }
      var pose: Pose? = start
      for _ in 0..5 * globe.size {
        if pose is some(from) { pose = onward(globe, step(globe, from), none) }
      }

      if pose is some(end) {
        expect end == start
        walks_tried += 1
      }
    }
  }

  // There are six belts, with size - 1 lines each, and a line can be walked both ways.
  expect walks_tried == 6 * (globe.size - 1) * 5 * globe.size * 2
}

test "turning and veering match the model, at every cell and from every side" {
  globe = Globe { size: each(1..=4) }
  model = model_cells(globe.size)
  cells = real_cells(globe, model)
  var veers_tried = 0
  for here, cell in cells {
    for heading in steps.exits(globe, cell) {
      pose = Pose { cell, heading }
      arrival = step(globe, pose)
      ahead = cells.find(arrival.cell) else panic("the model has every cell")
      left = model_cell_on_left(model, here, ahead)
      right = model_cell_on_left(model, ahead, here)
      expect step(globe, turn(globe, pose, :left)).cell == cells[left]
      expect step(globe, turn(globe, pose, :right)).cell == cells[right]
      if model[ahead].neighbors.size == 6 { continue }

      expect onward(globe, arrival, :left).map(veered => step(globe, veered).cell)
        == cells[model_cell_on_left(model, left, ahead)]
      expect onward(globe, arrival, :right).map(veered => step(globe, veered).cell)
        == cells[model_cell_on_left(model, ahead, right)]
      veers_tried += 1
    }
  }

  expect veers_tried == 12 * 5
}
