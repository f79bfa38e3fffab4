// Why the least flat distance is the true fewest steps.
//
// It's 0 only at the start, a step changes it by at most 1, and some step always lowers it. Inside
// a strip that's plain, so the work is at the seams. The prover does best with inequalities on
// exact numbers, so the lemmas speak of being "within so many steps", and not of a least distance.
part of distances

spec data ExactPoint { x: Int, y: Int }

spec fn exact(at: Point) -> ExactPoint { ExactPoint { x: at.x, y: at.y } }

spec fn across(n: Int, seam: Seam, p: ExactPoint) -> ExactPoint {
  match seam {
    :north => ExactPoint { x: -p.y, y: p.x + p.y }
    :middle => ExactPoint { x: p.x - n, y: p.y + n }
    :south => ExactPoint { x: p.x + p.y - n, y: 3 * n - p.x }
  }
}

spec fn is_near(a: ExactPoint, b: ExactPoint, d: Int) -> Bool {
  -d <= a.x - b.x <= d and -d <= a.y - b.y <= d and -d <= a.x + a.y - b.x - b.y <= d
}

spec fn over_one_seam(n: Int, a: ExactPoint, b: ExactPoint, d: Int) -> Bool {
  is_near(across(n, :north, a), b, d)
    or is_near(across(n, :middle, a), b, d)
    or is_near(across(n, :south, a), b, d)
}

spec fn over_two_seams(n: Int, a: ExactPoint, b: ExactPoint, d: Int) -> Bool {
  over_these(n, :north, :north, a, b, d)
    or over_these(n, :north, :south, a, b, d)
    or over_these(n, :middle, :north, a, b, d)
    or over_these(n, :middle, :middle, a, b, d)
    or over_these(n, :south, :middle, a, b, d)
    or over_these(n, :south, :south, a, b, d)
}

spec fn over_three_seams(n: Int, a: ExactPoint, b: ExactPoint, d: Int) -> Bool {
  over_these(n, :north, :north, across(n, :middle, a), b, d)
    or over_these(n, :middle, :north, across(n, :south, a), b, d)
    or over_these(n, :middle, :middle, across(n, :middle, a), b, d)
    or over_these(n, :south, :middle, across(n, :south, a), b, d)
}

spec fn over_these(
  n: Int,
  first: Seam,
  second: Seam,
  a: ExactPoint,
  b: ExactPoint,
  d: Int,
) -> Bool {
  is_near(across(n, second, across(n, first, a)), b, d)
}

// Whether b is within d steps of a, when b's strip is k strips to the east of a's.
spec fn within(n: Int, k: Int, a: ExactPoint, b: ExactPoint, d: Int) -> Bool {
  opaque
  match k {
    0 => is_near(a, b, d)
    1 => over_one_seam(n, a, b, d)
    2 => over_two_seams(n, a, b, d) or over_three_seams(n, b, a, d)
    3 => over_two_seams(n, b, a, d) or over_three_seams(n, a, b, d)
    else => over_one_seam(n, b, a, d)
  }
}

spec fn strips_east(from: Int, to: Int) -> Int {
  if to >= from { to - from } else { to - from + 5 }
}

spec fn cells_within(globe: Globe, from: Cell, to: Cell, d: Int) -> Bool {
  within(globe.size, strips_east(from.strip, to.strip), exact(from.at), exact(to.at), d)
}

spec fn is_distance(globe: Globe, from: Cell, to: Cell, d: Int) -> Bool {
  cells_within(globe, from, to, d) and not cells_within(globe, from, to, d - 1)
}

proof fn within_means_near_an_image(globe: Globe, from: Cell, to: Cell, d: Int) {
  require globe.has(from), globe.has(to)
  claim cells_within(globe, from, to, d)
      == any image in images(globe, from, to.strip) { is_near(exact(image), exact(to.at), d) } by {
    cases to.strip - from.strip
  }
}

proof fn within_means_no_further(globe: Globe, from: Cell, to: Cell, d: Int) {
  require globe.has(from), globe.has(to)
  claim cells_within(globe, from, to, d) == (distance(globe, from, to) <= d)
}

proof fn within_is_mutual(globe: Globe, a: Cell, b: Cell, d: Int) {
  claim cells_within(globe, a, b, d) == cells_within(globe, b, a, d)
}

proof fn only_the_start_is_within_zero(globe: Globe, from: Cell, to: Cell, d: Int) {
  require globe.has(from), globe.has(to)
  claim if d <= 0 { cells_within(globe, from, to, d) == (from == to and d == 0) }
}

proof fn step_stays_within(globe: Globe, from: Cell, pose: Pose, d: Int) {
  require globe.has(from), can_step(globe, pose), cells_within(globe, from, pose.cell, d)
  claim cells_within(globe, from, neighbor(globe, pose.cell, pose.heading), d + 1) by {
    cases strips_east(from.strip, pose.cell.strip)
    cases pose.heading
  }
}

pub proof fn step_adds_at_most_one(globe: Globe, from: Cell, pose: Pose) {
  require globe.has(from), can_step(globe, pose)
  claim distance(globe, from, neighbor(globe, pose.cell, pose.heading))
    <= distance(globe, from, pose.cell) + 1

  d = distance(globe, from, pose.cell)
  step_stays_within(globe, from, pose, d)
  within_means_no_further(globe, from, neighbor(globe, pose.cell, pose.heading), d + 1)
}

proof fn no_step_gains_more_than_one(globe: Globe, cell: Cell, goal: Cell) {
  require globe.has(cell), globe.has(goal)
  claim every heading: Heading {
    if can_step(globe, Pose { cell, heading }) {
      distance(globe, neighbor(globe, cell, heading), goal) >= distance(globe, cell, goal) - 1
    }
  } by {
    pose = Pose { cell, heading }
    steps.turning_around_leads_back(globe, pose)
    step_adds_at_most_one(globe, goal, steps.step(globe, pose).turned_around())
    distance_is_mutual(globe, goal, cell)
  }
}

// Whether a step from `cell`, which is d steps from `goal`, ends closer to it.
spec fn is_closer(globe: Globe, goal: Cell, cell: Cell, heading: Heading, d: Int) -> Bool {
  can_step(globe, Pose { cell, heading })
    and cells_within(globe, goal, neighbor(globe, cell, heading), d - 1)
}

// The same, for a step that takes no notice of seams.
spec fn looks_closer(globe: Globe, goal: Cell, cell: Cell, heading: Heading, d: Int) -> Bool {
  next = ExactPoint { x: cell.at.x + heading.dx, y: cell.at.y + heading.dy }
  within(globe.size, strips_east(goal.strip, cell.strip), exact(goal.at), next, d - 1)
}

proof fn some_step_looks_closer(globe: Globe, goal: Cell, cell: Cell, d: Int) {
  require d >= 1, is_distance(globe, goal, cell, d)
  claim any heading in Heading.all { looks_closer(globe, goal, cell, heading, d) } by {
    cases strips_east(goal.strip, cell.strip)
  }
}

proof fn looks_are_right_at_a_hexagon(
  globe: Globe,
  goal: Cell,
  cell: Cell,
  heading: Heading,
  d: Int,
) {
  require globe.has(goal), globe.has(cell), not is_pentagon(globe, cell)
  require is_distance(globe, goal, cell, d), looks_closer(globe, goal, cell, heading, d)
  claim is_closer(globe, goal, cell, heading, d) by {
    cases strips_east(goal.strip, cell.strip)
    cases heading
  }
}

proof fn some_step_from_a_pentagon_is_closer(globe: Globe, goal: Cell, cell: Cell, d: Int) {
  require globe.has(goal), globe.has(cell), is_pentagon(globe, cell)
  require goal != cell, is_distance(globe, goal, cell, d)
  claim any heading in Heading.all { is_closer(globe, goal, cell, heading, d) } by {
    cases cell.at.x == 0
    cases cell.at.x + cell.at.y == 3 * globe.size
    cases cell.at.y == 0
    cases strips_east(goal.strip, cell.strip)
  }
}

proof fn closer_is_one_less(globe: Globe, goal: Cell, cell: Cell, heading: Heading) {
  require globe.has(goal),
    globe.has(cell),
    is_closer(globe, goal, cell, heading, distance(globe, goal, cell))
  claim distance(globe, neighbor(globe, cell, heading), goal) == distance(globe, cell, goal) - 1

  pose = Pose { cell, heading }
  next = neighbor(globe, cell, heading)
  within_means_no_further(globe, goal, next, distance(globe, goal, cell) - 1)
  steps.turning_around_leads_back(globe, pose)
  step_adds_at_most_one(globe, goal, steps.step(globe, pose).turned_around())
  distance_is_mutual(globe, goal, cell)
}

proof fn some_step_is_closer(globe: Globe, cell: Cell, goal: Cell) {
  require globe.has(goal), globe.has(cell), goal != cell
  claim any heading in Heading.all {
    can_step(globe, Pose { cell, heading })
      and distance(globe, neighbor(globe, cell, heading), goal) == distance(globe, cell, goal) - 1
  }

  d = distance(globe, goal, cell)
  if is_pentagon(globe, cell) {
    some_step_from_a_pentagon_is_closer(globe, goal, cell, d)
  } else {
    only_the_start_is_no_steps_away(globe, goal, cell)
    some_step_looks_closer(globe, goal, cell, d)
    prove every heading in Heading.all {
      if looks_closer(globe, goal, cell, heading, d) { is_closer(globe, goal, cell, heading, d) }
    } by {
      looks_are_right_at_a_hexagon(globe, goal, cell, heading, d)
    }
  }

  prove every heading in Heading.all {
    if is_closer(globe, goal, cell, heading, d) {
      distance(globe, neighbor(globe, cell, heading), goal) == distance(globe, cell, goal) - 1
    }
  } by {
    closer_is_one_less(globe, goal, cell, heading)
  }
}
