// The cells that are a given number of steps from a center.
import ./distances { distance, images }
import ./globe { Cell, Globe, Strip }
import ./lattice { Point, StepCount }

// Lists the cells that are exactly `radius` steps away, in order of address. It only looks along
// the flat rings around the center's images, so it takes time for the radius and not for the area.
pub fn ring(globe: Globe, center: Cell, radius: StepCount) -> List<Cell> {
  require globe.has(center)
  claim every cell in result { globe.has(cell) and distance(globe, center, cell) == radius }
  claim every cell: Cell {
    if globe.has(cell) and distance(globe, center, cell) == radius { result.has(cell) }
  }

  // No two cells are further apart than the poles.
  if radius > 3 * globe.size { return [] }

  var cells = List<Cell>()
  for strip in 0..5 {
    invariant every cell: Cell {
      if cell.strip < strip and is_on_ring(globe, center, radius, cell) { cells.has(cell) }
    }

    cells.append(ring_in_strip(globe, center, radius, strip))
  }

  cells.sort_by_int(cell => globe.address(cell))
  cells.dedup()
  cells
}

fn is_on_ring(globe: Globe, center: Cell, radius: Int, cell: Cell) -> Bool {
  globe.has(cell) and distance(globe, center, cell) == radius
}

// A cell is listed more than once if several shortest paths reach it over different seams.
fn ring_in_strip(globe: Globe, center: Cell, radius: StepCount, strip: Strip) -> List<Cell> {
  require globe.has(center)
  claim every cell in result { is_on_ring(globe, center, radius, cell) }
  claim every cell: Cell {
    if cell.strip == strip and is_on_ring(globe, center, radius, cell) { result.has(cell) }
  }

  centers = images(globe, center, strip)
  points = centers.flat_map(image => flat_ring(globe, image, radius))
  prove every cell: Cell {
    if cell.strip == strip and is_on_ring(globe, center, radius, cell) { points.has(cell.at) }
  } by {
    prove any image in centers { is_on_flat_ring(globe, image, radius, cell.at) }
  }

  cells = points.map(at => Cell { strip, at })
  prove every cell: Cell {
    if cell.strip == strip and points.has(cell.at) { cells.has(cell) }
  }

  cells.filter(cell => is_on_ring(globe, center, radius, cell))
}

spec fn is_on_flat_ring(globe: Globe, center: Point, radius: Int, at: Point) -> Bool {
  (dx, dy) = (at.x - center.x, at.y - center.y)
  0 <= at.x <= 2 * globe.size
    and 0 <= at.y <= globe.size
    and max(max(dx.abs(), dy.abs()), (dx + dy).abs()) == radius
}

// Lists the points of a strip that are `radius` steps from a point on the flat lattice.
fn flat_ring(globe: Globe, center: Point, radius: StepCount) -> List<Point> {
  claim every at: Point {
    if is_on_flat_ring(globe, center, radius, at) { result.has(at) }
  }

  var points = List<Point>()
  for x in max(0, center.x - radius)..min(2 * globe.size, center.x + radius) + 1 {
    invariant every at: Point {
      if at.x < x and is_on_flat_ring(globe, center, radius, at) { points.has(at) }
    }

    dx = x - center.x
    first = center.y - radius - min(dx, 0)
    last = center.y + radius - max(dx, 0)
    if dx.abs() == radius {
      // Two of the ring's six sides lie along these lines. It crosses each of the others twice.
      for y in max(first, 0)..min(last, globe.size) + 1 {
        invariant every at: Point {
          if (at.x, at.y) < (x, y) and is_on_flat_ring(globe, center, radius, at) { points.has(at) }
        }

        points.push(Point { x, y })
      }
    } else {
      if 0 <= first <= globe.size { points.push(Point { x, y: first }) }
      if 0 <= last <= globe.size { points.push(Point { x, y: last }) }
    }
  }

  points
}
