// Where cells lie on the twenty triangular faces.
part proofs/faces

import ./globe { Cell, Globe, Strip }
import ./lattice { Heading, Point }
import ./seams { Seam }
import ./steps { Pose, are_neighbors, can_step, missing_heading, neighbor, step }

// The faces form four bands of five, from north to south, and each band runs from west to east.
pub type Face = Int where 1 <= it <= 20

type Band = north_cap | upper_belt | lower_belt | south_cap

// A spot on a face, as a weight for each of its corners. Every face has a level edge, with a west
// and an east end, and an apex above or below it. The weights add up to the globe's size.
pub data Spot { face: Face, apex: Int, west: Int, east: Int }

fn band_of(face: Face) -> Band { Band.all[(face - 1) / 5] }

fn Spot.strip(self) -> Strip { (@face - 1) % 5 }

pub fn Spot.is_on(self, globe: Globe) -> Bool {
  claim never panics
  claim result == (min(@apex, min(@west, @east)) >= 0 and @apex + @west + @east == globe.size)

  n = globe.size
  0 <= @apex <= n and 0 <= @west <= n and 0 <= @east <= n and @apex + @west + @east == n
}

pub fn Spot.cell(self, globe: Globe) -> Cell {
  require @is_on(globe)
  claim never panics
  claim globe.has(result)

  n = globe.size
  at = match band_of(@face) {
    :north_cap => Point { x: @east, y: @west }
    :upper_belt => Point { x: n - @west, y: n - @east }
    :lower_belt => Point { x: n + @east, y: @west }
    :south_cap => Point { x: 2 * n - @west, y: n - @east }
  }

  seams.cell_at_point(globe, @strip(), at)
}

// Weighs a point against one face of its strip. A weight is negative if the point is outside it.
fn spot_at(globe: Globe, face: Face, at: Point) -> Spot {
  n = globe.size
  (west, east) = match band_of(face) {
    :north_cap => (at.y, at.x)
    :upper_belt => (n - at.x, n - at.y)
    :lower_belt => (at.y, at.x - n)
    :south_cap => (2 * n - at.x, n - at.y)
  }

  Spot { face, apex: n - west - east, west, east }
}

fn Spot.is_at(self, globe: Globe, cell: Cell) -> Bool { @is_on(globe) and @cell(globe) == cell }

// Returns where a cell lies on one face, or none if it isn't on that face.
fn spot_on(globe: Globe, cell: Cell, face: Face) -> Spot? {
  require globe.has(cell)
  claim if result is some(spot) { spot.face == face and spot.is_at(globe, cell) }
  claim every spot: Spot {
    if spot.face == face and spot.is_at(globe, cell) { result == spot }
  }

  // A pole is at the same point of every strip.
  own = spot_at(globe, face, cell.at)
  if own.is_at(globe, cell) { return own }

  // A cell can also lie on the border of the strip to its west.
  for seam in Seam.all {
    spot = spot_at(globe, face, seam.point_to_west(globe, cell.at))
    if spot.is_at(globe, cell) { return spot }
  }

  none
}

// Lists each face that a cell lies on: one, or two on a seam, or five at a pentagon.
pub fn spots(globe: Globe, cell: Cell) -> List<Spot> {
  require globe.has(cell)
  claim never panics
  claim every spot: Spot {
    result.has(spot) == (spot.is_on(globe) and spot.cell(globe) == cell)
  }

  claim is_in_order_of_face(result)

  var found = List<Spot>()
  for face in 1..21 {
    invariant every spot: Spot {
      found.has(spot) == (spot.face < face and spot.is_at(globe, cell))
    }

    if spot_on(globe, cell, face) is some(spot) { found.push(spot) }
  }

  found
}

spec fn is_in_order_of_face(listed: [Spot]) -> Bool {
  every i in 0..listed.size {
    every j in 0..i { listed[j].face < listed[i].face }
  }
}

pub proof fn every_cell_is_on_a_face(globe: Globe, cell: Cell) {
  require globe.has(cell)
  claim spots(globe, cell).size > 0

  prove any band in 0..4 {
    spot_at(globe, 5 * band + cell.strip + 1, cell.at).is_at(globe, cell)
  }
}

// The solid, as README.md describes it, with no strips or seams. Its corners are numbered: 0 and 11
// are the poles, 1 to 5 are the northern circle, and 6 to 10 are the southern one.
spec data Corners { apex: Int, west: Int, east: Int }

spec fn corners_of(face: Face) -> Corners {
  here = (face - 1) % 5
  next = if here == 4 { 0 } else { here + 1 }
  match face {
    1..=5 => Corners { apex: 0, west: 1 + here, east: 1 + next }
    6..=10 => Corners { apex: 6 + here, west: 1 + here, east: 1 + next }
    11..=15 => Corners { apex: 1 + next, west: 6 + here, east: 6 + next }
    else => Corners { apex: 11, west: 6 + here, east: 6 + next }
  }
}

spec fn Spot.weight_of(self, corner: Int) -> Int {
  corners = corners_of(@face)
  if corner == corners.apex { return @apex }
  if corner == corners.west { return @west }
  if corner == corners.east { return @east }
  0
}

spec fn is_same_place(a: Spot, b: Spot) -> Bool {
  every corner in 0..12 { a.weight_of(corner) == b.weight_of(corner) }
}

// A spot on a seam has one address, from whichever face it's named, and no other spot has that one.
pub proof fn each_place_has_one_address(globe: Globe, a: Spot, b: Spot) {
  require a.is_on(globe), b.is_on(globe)
  claim is_same_place(a, b) == (a.cell(globe) == b.cell(globe)) by {
    cases band_of(a.face)
    cases band_of(b.face)
  }
}

// Two spots touch if they're on one face, and differ by moving one weight from a corner to another.
spec fn touch(a: Spot, b: Spot) -> Bool {
  a.face == b.face
    and (a.apex - b.apex).abs() + (a.west - b.west).abs() + (a.east - b.east).abs() == 2
}

pub proof fn cells_that_touch_are_neighbors(globe: Globe, a: Spot, b: Spot) {
  require a.is_on(globe), b.is_on(globe), touch(a, b)
  claim are_neighbors(globe, a.cell(globe), b.cell(globe)) by {
    cases band_of(a.face)
    cases b.west - a.west
    cases b.east - a.east
  }
}

spec fn touch_on_a_face(globe: Globe, cell: Cell, other: Cell) -> Bool {
  any a: Spot {
    any b: Spot {
      a.is_on(globe)
        and b.is_on(globe)
        and touch(a, b)
        and a.cell(globe) == cell
        and b.cell(globe) == other
    }
  }
}

pub proof fn neighbors_touch_on_a_face(globe: Globe, from: Pose) {
  require can_step(globe, from)
  claim touch_on_a_face(globe, from.cell, neighbor(globe, from.cell, from.heading))

  steps.turning_around_leads_back(globe, from)

  // A step that leaves its strip is on the same face as the step back, which doesn't.
  step_in_strip_is_on_a_face(
    globe,
    if stays_in_strip(globe, from) { from } else { step(globe, from).turned_around() },
  )
}

// The pentagons are the solid's corners. The six northern ones lack `nw`, and the others lack `sw`.
pub proof fn pentagons_are_the_corners(globe: Globe, spot: Spot) {
  require spot.is_on(globe)
  claim (missing_heading(globe, spot.cell(globe)) == :nw)
    == any corner in 0..6 { spot.weight_of(corner) == globe.size }
  claim (missing_heading(globe, spot.cell(globe)) == :sw)
    == any corner in 6..12 { spot.weight_of(corner) == globe.size }
  claim missing_heading(globe, spot.cell(globe)) is none | some(:nw) | some(:sw)
}
