// Turning on the spot, and walking in a straight line.
import ./globe { Globe }
import ./lattice { Heading }
import ./steps { Pose, can_step, is_pentagon, missing_heading, step }

pub type Side = left | right

fn Side.turn(self, heading: Heading) -> Heading {
  match self {
    :left => heading.left()
    :right => heading.right()
  }
}

fn Side.other(self) -> Side {
  if self == :left { :right } else { :left }
}

// Turns to face the next neighbor on that side.
pub fn turn(globe: Globe, pose: Pose, side: Side) -> Pose {
  require can_step(globe, pose)
  claim can_step(globe, result) and result.cell == pose.cell

  next = side.turn(pose.heading)
  heading = if missing_heading(globe, pose.cell) == next { side.turn(next) } else { next }
  Pose { cell: pose.cell, heading }
}

// Returns the way to go on after a step that ended at `arrival`. A pentagon has a corner straight
// ahead, so there it's none unless a side has been chosen.
pub fn onward(globe: Globe, arrival: Pose, veer: Side?) -> Pose? {
  require can_step(globe, arrival.turned_around())
  claim (result is none) == (is_pentagon(globe, arrival.cell) and veer is none)
  claim if result is some(pose) { can_step(globe, pose) and pose.cell == arrival.cell }
  claim if not is_pentagon(globe, arrival.cell) { result == arrival }

  if not is_pentagon(globe, arrival.cell) { return arrival }

  // Seen from the way back, the exits that are ahead are two turns away, on the other side.
  side = (try veer).other()
  turn(globe, turn(globe, arrival.turned_around(), side), side)
}

// Steps forward, and then faces the cell that touches both ends of that step, on the given side.
fn around_corner(globe: Globe, pose: Pose, side: Side) -> Pose {
  require can_step(globe, pose)

  back = step(globe, pose).turned_around()
  turn(globe, back, side.other())
}

// Three cells meet at every corner, so keeping to one side leads around it in three steps. That
// would fail at any seam where left and right were swapped, or where a heading slipped.
pub proof fn three_steps_circle_a_corner(globe: Globe, pose: Pose, side: Side) {
  require can_step(globe, pose)
  claim around_corner(globe, around_corner(globe, around_corner(globe, pose, side), side), side)
    == pose
}
