// The cells that are a given number of steps from a center.
import ./distances { distance, images }
import ./globe { Cell, Globe, Strip, no_two_cells_share_an_address }
import ./lattice { Point, StepCount }

// Lists the cells that are exactly `radius` steps away, in order of address. It only looks along
// the flat rings around the center's images, so it takes time for the radius and not for the area.
pub fn ring(globe: Globe, center: Cell, radius: StepCount) -> List<Cell> {
  require globe.has(center)
  claim never panics
  claim every cell in result { globe.has(cell) and distance(globe, center, cell) == radius }
  claim every cell: Cell {
    if globe.has(cell) and distance(globe, center, cell) == radius { result.has(cell) }
  }

  claim every i in 0..result.size {
    every j in 0..i { globe.address(result[j]) < globe.address(result[i]) }
  }

  // No two cells are further apart than the poles.
  if radius > 3 * globe.size { return [] }

  var cells = List<Cell>()
  for strip in 0..5 { cells.append(ring_in_strip(globe, center, radius, strip)) }

  cells.sort_by_int(cell => globe.address(cell))
  proof dedup_leaves_rising_addresses(globe, cells)
  cells.dedup()
  cells
}

proof fn dedup_leaves_rising_addresses(globe: Globe, cells: [Cell]) {
  require every cell in cells { globe.has(cell) }
  require cells.sorted((a, b) => globe.address(a) < globe.address(b))
  claim every cell in cells.deduped() { globe.has(cell) }
  claim every i in 0..cells.deduped().size {
    every j in 0..i {
      globe.address(cells.deduped()[j]) < globe.address(cells.deduped()[i])
    }
  }

  if cells.size > 0 {
    dedup_leaves_rising_addresses(globe, cells[..cells.size - 1])

    // Cells that tie in the sort are the same cell, so `dedup` finds every repeat.
    prove every cell in cells { globe.cell(globe.address(cell)) == cell } by {
      no_two_cells_share_an_address(globe, cell)
    }
  }
}

fn is_on_ring(globe: Globe, center: Cell, radius: Int, cell: Cell) -> Bool {
  require globe.has(center)
  claim never panics

  globe.has(cell) and distance(globe, center, cell) == radius
}

// A cell is listed more than once if several shortest paths reach it over different seams.
fn ring_in_strip(globe: Globe, center: Cell, radius: StepCount, strip: Strip) -> List<Cell> {
  require globe.has(center)
  claim every cell in result { is_on_ring(globe, center, radius, cell) }
  claim every cell: Cell {
    if cell.strip == strip and is_on_ring(globe, center, radius, cell) { result.has(cell) }
  }

  centers = images(globe, center, strip)
  cells = centers.flat_map(image => ring_around_image(globe, center, radius, strip, image))
  prove every cell: Cell {
    if cell.strip == strip and is_on_ring(globe, center, radius, cell) { cells.has(cell) }
  } by {
    prove any image in centers { is_on_flat_ring(image, radius, cell.at) }
  }

  cells
}

spec fn is_on_flat_ring(image: Point, radius: Int, at: Point) -> Bool {
  (dx, dy) = (at.x - image.x, at.y - image.y)
  max(max(dx.abs(), dy.abs()), (dx + dy).abs()) == radius
}

// Follows the flat ring around one image through the strip, and keeps the cells that no other image
// is closer to. On the far side of the globe that's very few of them, so the rest are never stored.
fn ring_around_image(
  globe: Globe,
  center: Cell,
  radius: StepCount,
  strip: Strip,
  image: Point,
) -> List<Cell> {
  require globe.has(center)
  claim every cell in result { is_on_ring(globe, center, radius, cell) }
  claim every cell: Cell {
    if cell.strip == strip
        and is_on_flat_ring(image, radius, cell.at)
        and is_on_ring(globe, center, radius, cell) {
      result.has(cell)
    }
  }

  var cells = List<Cell>()
  for x in max(0, image.x - radius)..min(2 * globe.size, image.x + radius) + 1 {
    invariant every cell in cells { is_on_ring(globe, center, radius, cell) }
    invariant every cell: Cell {
      if cell.strip == strip
          and cell.at.x < x
          and is_on_flat_ring(image, radius, cell.at)
          and is_on_ring(globe, center, radius, cell) {
        cells.has(cell)
      }
    }

    dx = x - image.x
    first = image.y - radius - min(dx, 0)
    last = image.y + radius - max(dx, 0)

    // Two of the ring's six sides lie along a line of one x. It crosses the other lines twice.
    if dx.abs() == radius {
      for y in max(first, 0)..min(last, globe.size) + 1 {
        invariant every cell: Cell {
          if cell.strip == strip
              and (cell.at.x, cell.at.y) < (x, y)
              and is_on_flat_ring(image, radius, cell.at)
              and is_on_ring(globe, center, radius, cell) {
            cells.has(cell)
          }
        }

        cell = Cell { strip, at: Point { x, y } }
        if is_on_ring(globe, center, radius, cell) { cells.push(cell) }
      }
    } else {
      for y in [first, last] {
        cell = Cell { strip, at: Point { x, y } }
        if is_on_ring(globe, center, radius, cell) { cells.push(cell) }
      }
    }
  }

  cells
}
