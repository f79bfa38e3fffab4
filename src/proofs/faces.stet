// Why every step is between two spots that touch.
//
// Either the step or the step back stays within the strip that it starts in, borders included. That
// strip's four faces then have both of its ends.
part of faces

spec fn stays_in_strip(globe: Globe, from: Pose) -> Bool {
  from.cell != globe.north_pole()
    and from.cell != globe.south_pole()
    and 0 <= from.cell.at.x + from.heading.dx <= 2 * globe.size
    and 0 <= from.cell.at.y + from.heading.dy <= globe.size
}

proof fn step_in_strip_is_on_a_face(globe: Globe, from: Pose) {
  require can_step(globe, from), stays_in_strip(globe, from)
  claim touch_on_a_face(globe, from.cell, step(globe, from).cell)

  (at, to) = (from.cell.at, from.cell.at.moved(from.heading))

  // The middle of the step says which face it's on.
  (n, x, y) = (globe.size, at.x + to.x, at.y + to.y)
  band = if x + y <= 2 * n { 0 } else if x <= 2 * n { 1 } else if x + y <= 4 * n { 2 } else { 3 }
  face = 5 * band + from.cell.strip + 1
  (a, b) = (spot_at(globe, face, at), spot_at(globe, face, to))
  prove a.is_at(globe, from.cell) and b.is_at(globe, step(globe, from).cell) and touch(a, b)
}
