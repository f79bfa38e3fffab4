// The flat triangular lattice that covers each face. Every point is the middle of a cell.

// x counts steps to the southeast, and y counts steps to the southwest.
pub data Point { x: Int, y: Int }

pub type StepCount = Int where it >= 0

// The six directions, clockwise, as the map shows them.
pub table Heading | dx: Int | dy: Int {
  ne              | 0       | -1
  e               | 1       | -1
  se              | 1       | 0
  sw              | 0       | 1
  w               | -1      | 1
  nw              | -1      | 0
}

// Turns by 60 degrees.
pub fn Heading.right(self) -> Heading {
  match self {
    :ne => :e
    :e => :se
    :se => :sw
    :sw => :w
    :w => :nw
    :nw => :ne
  }
}

pub fn Heading.left(self) -> Heading {
  match self {
    :ne => :nw
    :e => :ne
    :se => :e
    :sw => :se
    :w => :sw
    :nw => :w
  }
}

pub fn Heading.opposite(self) -> Heading { @right().right().right() }

pub fn Point.moved(self, heading: Heading, steps: Int = 1) -> Point {
  Point { x: @x + heading.dx * steps, y: @y + heading.dy * steps }
}

// The fewest steps between two points on an endless flat lattice.
pub fn flat_distance(from: Point, to: Point) -> Int {
  (dx, dy) = (to.x - from.x, to.y - from.y)
  max(max(dx.abs(), dy.abs()), (dx + dy).abs())
}
