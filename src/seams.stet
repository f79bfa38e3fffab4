// How a strip joins the next one.
import ./globe { Cell, Globe, Strip }
import ./lattice { Heading, Point }

// The three edges that two strips share. The middle ones line up when the strips lie flat, but the
// northern and southern ones only meet once a strip is turned by 60 degrees about that pole.
pub type Seam = north | middle | south

pub fn strip_to_east(strip: Strip) -> Strip {
  if strip == 4 { 0 } else { strip + 1 }
}

pub fn strip_to_west(strip: Strip) -> Strip {
  if strip == 0 { 4 } else { strip - 1 }
}

// Gives the same point as the strip to the east sees it, with the two laid flat and joined here.
pub fn Seam.point_to_east(self, globe: Globe, at: Point) -> Point {
  n = globe.size
  match self {
    :north => Point { x: -at.y, y: at.x + at.y }
    :middle => Point { x: at.x - n, y: at.y + n }
    :south => Point { x: at.x + at.y - n, y: 3 * n - at.x }
  }
}

pub fn Seam.point_to_west(self, globe: Globe, at: Point) -> Point {
  n = globe.size
  match self {
    :north => Point { x: at.x + at.y, y: -at.x }
    :middle => Point { x: at.x + n, y: at.y - n }
    :south => Point { x: 3 * n - at.y, y: at.x + at.y - 2 * n }
  }
}

// Gives the same direction as the strip to the east sees it.
pub fn Seam.heading_to_east(self, heading: Heading) -> Heading {
  match self {
    :north => heading.right()
    :middle => heading
    :south => heading.left()
  }
}

pub fn Seam.heading_to_west(self, heading: Heading) -> Heading {
  match self {
    :north => heading.left()
    :middle => heading
    :south => heading.right()
  }
}

// The seam that a point on a strip's eastern border is on.
pub fn eastern_seam(globe: Globe, at: Point) -> Seam? {
  if at.y == 0 {
    return if at.x < globe.size { :north } else { :middle }
  }

  if at.x == 2 * globe.size { return :south }
  none
}

// The seam that was crossed to reach a point that's one step beyond a strip's western border.
pub fn western_seam(globe: Globe, at: Point) -> Seam? {
  if at.y > globe.size {
    return if at.x < globe.size { :middle } else { :south }
  }

  if at.x < 0 { return :north }
  none
}

// Returns the cell at any point of a strip, even one on a border that belongs to another strip.
pub fn cell_at_point(globe: Globe, strip: Strip, at: Point) -> Cell {
  require 0 <= at.x <= 2 * globe.size, 0 <= at.y <= globe.size
  claim globe.has(result)

  if at == globe.north_pole().at { return globe.north_pole() }
  if at == globe.south_pole().at { return globe.south_pole() }
  seam = eastern_seam(globe, at) else return Cell { strip, at }
  Cell { strip: strip_to_east(strip), at: seam.point_to_east(globe, at) }
}
