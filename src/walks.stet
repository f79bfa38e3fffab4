// Turning on the spot, and walking in a straight line.
import ./globe { Cell, Globe }
import ./lattice { Heading }
import ./steps { Pose, are_neighbors, can_step, is_pentagon, missing_heading, step }

pub type Side = left | right

fn Side.turn(self, heading: Heading) -> Heading {
  match self {
    :left => heading.left()
    :right => heading.right()
  }
}

fn Side.other(self) -> Side {
  if self == :left { :right } else { :left }
}

// How many sixths of a circle it takes to turn from one heading to another, by way of that side.
spec fn sixths_turned(from: Heading, to: Heading, side: Side) -> Int {
  match side {
    :right => (Int(to) - Int(from) + 6) % 6
    :left => (Int(from) - Int(to) + 6) % 6
  }
}

// How many exits come strictly between two headings, by way of that side.
spec fn exits_between(globe: Globe, cell: Cell, from: Heading, to: Heading, side: Side) -> Int {
  Heading.all.count(heading => {
    can_step(globe, Pose { cell, heading })
      and 0 < sixths_turned(from, heading, side) < sixths_turned(from, to, side)
  })
}

// Turns to face the next neighbor on that side.
pub fn turn(globe: Globe, pose: Pose, side: Side) -> Pose {
  require can_step(globe, pose)
  claim can_step(globe, result) and result.cell == pose.cell
  claim result.heading != pose.heading
  claim exits_between(globe, pose.cell, pose.heading, result.heading, side) == 0

  next = side.turn(pose.heading)
  heading = if missing_heading(globe, pose.cell) == next { side.turn(next) } else { next }
  Pose { cell: pose.cell, heading }
}

// Returns the way to go on after a step that ended at `arrival`. A pentagon has a corner straight
// ahead, so there it's none unless a side has been chosen.
pub fn onward(globe: Globe, arrival: Pose, veer: Side?) -> Pose? {
  require can_step(globe, arrival.turned_around())
  claim never panics
  claim (result is none) == (is_pentagon(globe, arrival.cell) and veer is none)
  claim if result is some(pose) { can_step(globe, pose) and pose.cell == arrival.cell }
  claim if not is_pentagon(globe, arrival.cell) { result == arrival }

  // Going clockwise from behind the walker, a pentagon's exits are back left, ahead left, ahead
  // right and back right.
  claim if is_pentagon(globe, arrival.cell) and result is some(pose) {
    exits_between(globe, pose.cell, arrival.heading.opposite(), pose.heading, :right)
      == if veer == :left { 1 } else { 2 }
  }

  if not is_pentagon(globe, arrival.cell) { return arrival }

  // Seen from the way back, the exits that are ahead are two turns away, on the other side.
  side = (try veer).other()
  turn(globe, turn(globe, arrival.turned_around(), side), side)
}

// Steps forward, and then faces the cell that touches both ends of that step, on the given side.
fn around_corner(globe: Globe, pose: Pose, side: Side) -> Pose {
  require can_step(globe, pose)

  back = step(globe, pose).turned_around()
  turn(globe, back, side.other())
}

// Three cells meet at every corner, so keeping to one side leads around it in three steps. That
// would fail at any seam where left and right were swapped, or where a heading slipped.
pub proof fn three_steps_circle_a_corner(globe: Globe, pose: Pose, side: Side) {
  require can_step(globe, pose)
  claim around_corner(globe, around_corner(globe, around_corner(globe, pose, side), side), side)
    == pose
}

// The cell beside a step on that side, which touches both of its ends.
spec fn cell_beside(globe: Globe, pose: Pose, side: Side) -> Cell {
  require can_step(globe, pose)

  step(globe, turn(globe, pose, side)).cell
}

// A walker who veers at a pentagon goes past the cell that was beside them on the chosen side, and
// not the one on the other side. This is seen from the cell before, whatever the pentagon's
// headings.
pub proof fn veering_keeps_to_the_chosen_side(globe: Globe, from: Pose, side: Side) {
  require can_step(globe, from), is_pentagon(globe, step(globe, from).cell)
  claim onward(globe, step(globe, from), side) is some(pose)
    and are_neighbors(globe, step(globe, pose).cell, cell_beside(globe, from, side))
    and not are_neighbors(globe, step(globe, pose).cell, cell_beside(globe, from, side.other()))
    and not are_neighbors(globe, step(globe, pose).cell, from.cell)
}
