// The flat triangular lattice that covers each face. Every point is the middle of a cell.

// x counts steps to the southeast, and y counts steps to the southwest.
pub data Point { x: Int, y: Int }

pub type StepCount = Int where it >= 0

// The six directions, clockwise, as the map shows them.
pub table Heading | dx: Int | dy: Int {
  ne              | 0       | -1
  e               | 1       | -1
  se              | 1       | 0
  sw              | 0       | 1
  w               | -1      | 1
  nw              | -1      | 0
}

// Turns by 60 degrees.
pub fn Heading.right(self) -> Heading {
  match self {
    :ne => :e
    :e => :se
    :se => :sw
    :sw => :w
    :w => :nw
    :nw => :ne
  }
}

pub fn Heading.left(self) -> Heading {
  match self {
    :ne => :nw
    :e => :ne
    :se => :e
    :sw => :se
    :w => :sw
    :nw => :w
  }
}

pub fn Heading.opposite(self) -> Heading { @right().right().right() }

// How far a step goes across the map, in half cells, and down it, in rows.
spec fn Heading.eastward(self) -> Int { @dx - @dy }

spec fn Heading.southward(self) -> Int { @dx + @dy }

pub proof fn headings_point_as_they_are_named(heading: Heading) {
  claim (heading.eastward(), heading.southward()) == match heading {
    :ne => (1, -1)
    :e => (2, 0)
    :se => (1, 1)
    :sw => (-1, 1)
    :w => (-2, 0)
    :nw => (-1, -1)
  }
}

// Other claims say "clockwise from the northeast" by a heading's position, which is `Int(heading)`.
pub proof fn headings_go_clockwise(heading: Heading) {
  claim Int(Heading.ne) == 0 and Int(heading.right()) == (Int(heading) + 1) % 6
  claim heading.right().left() == heading

  // With south down the page, this cross product is positive for a clockwise turn.
  claim heading.eastward() * heading.right().southward()
    > heading.southward() * heading.right().eastward()
}

pub fn Point.moved(self, heading: Heading, steps: Int = 1) -> Point {
  Point { x: @x + heading.dx * steps, y: @y + heading.dy * steps }
}

// The fewest steps between two points on an endless flat lattice.
pub fn flat_distance(from: Point, to: Point) -> Int {
  (dx, dy) = (to.x - from.x, to.y - from.y)
  max(max(dx.abs(), dy.abs()), (dx + dy).abs())
}
