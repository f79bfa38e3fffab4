// Where cells lie on the twenty triangular faces.
import ./globe { Cell, Globe, Strip }
import ./lattice { Point }
import ./seams { Seam }

// The faces form four bands of five, from north to south, and each band runs from west to east.
pub type Face = Int where 1 <= it <= 20

type Band = north_cap | upper_belt | lower_belt | south_cap

// A spot on a face, as a weight for each of its corners. Every face has a level edge, with a west
// and an east end, and an apex above or below it. The weights add up to the globe's size.
pub data Spot { face: Face, apex: Int, west: Int, east: Int }

fn Spot.band(self) -> Band { Band.all[(@face - 1) / 5] }

fn Spot.strip(self) -> Strip { (@face - 1) % 5 }

pub fn Spot.is_on(self, globe: Globe) -> Bool {
  n = globe.size
  0 <= @apex <= n and 0 <= @west <= n and 0 <= @east <= n and @apex + @west + @east == n
}

pub fn Spot.cell(self, globe: Globe) -> Cell {
  require @is_on(globe)
  claim globe.has(result)

  n = globe.size
  at = match @band() {
    :north_cap => Point { x: @east, y: @west }
    :upper_belt => Point { x: n - @west, y: n - @east }
    :lower_belt => Point { x: n + @east, y: @west }
    :south_cap => Point { x: 2 * n - @west, y: n - @east }
  }

  seams.cell_at(globe, @strip(), at)
}

// Weighs a point against one face of its strip. A weight is negative if the point is outside it.
fn spot_at(globe: Globe, band: Band, strip: Strip, at: Point) -> Spot {
  n = globe.size
  (west, east) = match band {
    :north_cap => (at.y, at.x)
    :upper_belt => (n - at.x, n - at.y)
    :lower_belt => (at.y, at.x - n)
    :south_cap => (2 * n - at.x, n - at.y)
  }

  Spot { face: 5 * Int(band) + strip + 1, apex: n - west - east, west, east }
}

// Lists each face that a cell lies on: one, or two on a seam, or five at a pentagon.
pub fn spots(globe: Globe, cell: Cell) -> List<Spot> {
  require globe.has(cell)

  // A cell can also lie on the border of the strip to its west, and a pole lies on every strip.
  var points: List<Point> = [cell.at]
  for seam in Seam.all { points.push_unique(seam.point_to_west(globe, cell.at)) }

  var found = List<Spot>()
  for band in Band.all {
    for strip in 0..5 {
      for at in points {
        spot = spot_at(globe, band, strip, at)
        if spot.is_on(globe) and spot.cell(globe) == cell { found.push(spot) }
      }
    }
  }

  found
}
