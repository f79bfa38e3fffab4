test "a straight walk that meets no pentagon circles the globe in five edges' length" {
  globe = Globe { size: each(2..=5) }
  var walks_tried = 0
  for address in 0..globe.cell_count() {
    cell = globe.cell(address) else panic("it's in range")
    for heading in steps.exits(globe, cell) {
      start = Pose { cell, heading }
      var pose: Pose? = start
      for _ in 0..5 * globe.size {
        if pose is some(from) { pose = onward(globe, step(globe, from), none) }
      }

      if pose is some(end) {
        expect end == start
        walks_tried += 1
      }
    }
  }

  // There are six belts, with size - 1 lines each, and a line can be walked both ways.
  expect walks_tried == 6 * (globe.size - 1) * 5 * globe.size * 2
}
