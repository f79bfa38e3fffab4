import ./model { model_cells, model_distances, real_cells }

test "every distance matches a search of the model" {
  globe = Globe { size: each(1..=6) }
  model = model_cells(globe.size)
  cells = real_cells(globe, model)
  for i, from in cells {
    expected = model_distances(model, i)
    for j, to in cells { expect distance(globe, from, to) == expected[j] }
  }
}

test "of equally short ways, a path takes the first clockwise from the northeast" {
  globe = Globe { size: each(1..=4) }
  clockwise: List<Heading> = [:ne, :e, :se, :sw, :w, :nw]
  model = model_cells(globe.size)
  cells = real_cells(globe, model)
  var ties = 0
  for i, to in cells {
    steps_left = Map.of_pairs(model_distances(model, i).map((j, left) => (cells[j], left)))
    for from in cells {
      closer = clockwise.filter(heading => {
        can_step(globe, Pose { cell: from, heading })
          and steps_left[neighbor(globe, from, heading)] < steps_left[from]
      })

      expect heading_toward(globe, from, to) == closer.first()
      if closer.size > 1 { ties += 1 }
    }
  }

  expect ties > 0
}
