// Single steps from a cell to its neighbors.
import ./globe { Cell, Globe, Strip }
import ./lattice { Heading, Point }
import ./seams { eastern_seam, strip_to_east, strip_to_west, western_seam }

// A cell, and the way that someone on it faces. The heading is as the cell's own strip sees it.
pub data Pose { cell: Cell, heading: Heading }

pub fn Pose.turned_around(self) -> Pose { Pose { cell: @cell, heading: @heading.opposite() } }

// Returns the heading that a pentagon lacks, or none for a hexagon. It points into the gap that
// opens beside a pentagon when the globe is laid flat.
pub fn missing_heading(globe: Globe, cell: Cell) -> Heading? {
  n = globe.size
  if cell == globe.north_pole() or cell.at == Point { x: 0, y: n } { return :nw }
  if cell == globe.south_pole() or cell.at == Point { x: n, y: n } { return :sw }
  none
}

pub fn is_pentagon(globe: Globe, cell: Cell) -> Bool { missing_heading(globe, cell) is not none }

pub fn can_step(globe: Globe, pose: Pose) -> Bool {
  globe.has(pose.cell) and missing_heading(globe, pose.cell) != pose.heading
}

// The heading that leads from a pole into each strip.
table heading_from_north_pole(strip: Strip) -> Heading {
  0    => :sw
  1    => :se
  2    => :e
  3    => :ne
  else => :w
}

table heading_from_south_pole(strip: Strip) -> Heading {
  0    => :nw
  1    => :ne
  2    => :e
  3    => :se
  else => :w
}

// Reads one of those tables backward.
fn strip_from_pole(heading: Heading, heading_into: fn(Strip) -> Heading) -> Strip {
  for strip in 0..4 {
    if heading_into(strip) == heading { return strip }
  }

  4
}

// Takes one step forward, and carries the heading across any seam on the way.
pub fn step(globe: Globe, from: Pose) -> Pose {
  require can_step(globe, from)
  claim never panics
  claim globe.has(result.cell) and result.cell != from.cell

  n = globe.size
  if from.cell == globe.north_pole() {
    strip = strip_from_pole(from.heading, heading_from_north_pole)
    return Pose { cell: Cell { strip, at: Point { x: 0, y: 1 } }, heading: :sw }
  }

  if from.cell == globe.south_pole() {
    strip = strip_from_pole(from.heading, heading_from_south_pole)
    return Pose { cell: Cell { strip, at: Point { x: 2 * n - 1, y: n } }, heading: :nw }
  }

  strip = from.cell.strip
  to = from.cell.at.moved(from.heading)
  if to == globe.north_pole().at {
    Pose { cell: globe.north_pole(), heading: heading_from_north_pole(strip).opposite() }
  } else if to == globe.south_pole().at {
    Pose { cell: globe.south_pole(), heading: heading_from_south_pole(strip).opposite() }
  } else if eastern_seam(globe, to) is some(seam) {
    cell = Cell { strip: strip_to_east(strip), at: seam.point_to_east(globe, to) }
    Pose { cell, heading: seam.heading_to_east(from.heading) }
  } else if western_seam(globe, to) is some(seam) {
    cell = Cell { strip: strip_to_west(strip), at: seam.point_to_west(globe, to) }
    Pose { cell, heading: seam.heading_to_west(from.heading) }
  } else {
    Pose { cell: Cell { strip, at: to }, heading: from.heading }
  }
}

// Lists the headings that lead out of a cell, clockwise from the northeast.
pub fn exits(globe: Globe, cell: Cell) -> List<Heading> {
  require globe.has(cell)
  claim never panics
  claim result.size == if is_pentagon(globe, cell) { 5 } else { 6 }
  claim every heading: Heading {
    result.has(heading) == can_step(globe, Pose { cell, heading })
  }

  claim every i in 0..result.size {
    every j in 0..i { Int(result[j]) < Int(result[i]) }
  }

  Heading.all.filter(heading => can_step(globe, Pose { cell, heading }))
}

pub fn neighbor(globe: Globe, cell: Cell, heading: Heading) -> Cell {
  require can_step(globe, Pose { cell, heading })

  step(globe, Pose { cell, heading }).cell
}

pub spec fn are_neighbors(globe: Globe, cell: Cell, other: Cell) -> Bool {
  any heading in Heading.all {
    can_step(globe, Pose { cell, heading }) and neighbor(globe, cell, heading) == other
  }
}

// So being neighbors is mutual.
pub proof fn turning_around_leads_back(globe: Globe, from: Pose) {
  require can_step(globe, from)
  claim can_step(globe, step(globe, from).turned_around())
  claim step(globe, step(globe, from).turned_around()) == from.turned_around()
}

pub proof fn each_exit_leads_to_another_cell(globe: Globe, cell: Cell, a: Heading, b: Heading) {
  require can_step(globe, Pose { cell, heading: a }), can_step(globe, Pose { cell, heading: b })
  claim if a != b { neighbor(globe, cell, a) != neighbor(globe, cell, b) }
}

// Lists the corners of the twenty faces.
pub fn pentagons(globe: Globe) -> List<Cell> {
  claim never panics
  claim result.size == 12
  claim every i in 0..12 {
    every j in 0..i { result[i] != result[j] }
  }

  claim every cell: Cell {
    result.has(cell) == (globe.has(cell) and is_pentagon(globe, cell))
  }

  var cells: List<Cell> = [globe.north_pole()]
  for strip in 0..5 {
    cells.push(Cell { strip, at: Point { x: 0, y: globe.size } })
    cells.push(Cell { strip, at: Point { x: globe.size, y: globe.size } })
  }

  cells.push(globe.south_pole())
  cells
}
