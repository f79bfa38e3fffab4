// The fewest steps between two cells, found without a search.
//
// A shortest path is straight once the strips that it crosses are laid flat, joined at the seams
// where it crosses them. So the distance is the least flat distance over those ways of joining
// them.
part proofs/distances

import ./globe { Cell, Globe, Strip, max_size }
import ./lattice { Heading, Point, flat_distance }
import ./seams { Seam }
import ./steps { Pose, can_step, exits, is_pentagon, neighbor }

// A point, as one strip sees it.
type View { globe: Globe, at: Point }

fn View.east(self, seam: Seam) -> View {
  View { globe: @globe, at: seam.point_to_east(@globe, @at) }
}

fn View.west(self, seam: Seam) -> View {
  View { globe: @globe, at: seam.point_to_west(@globe, @at) }
}

// Lists the points where a cell appears when the globe is laid flat around a strip. There are other
// ways to join the strips, but the proofs show that none of them is ever shorter.
pub fn images(globe: Globe, cell: Cell, strip: Strip) -> List<Point> {
  require globe.has(cell)
  claim never panics
  claim result.size > 0
  claim every image in result {
    image.x.abs() <= 20 * max_size and image.y.abs() <= 20 * max_size
  }

  home = View { globe, at: cell.at }
  match strip - cell.strip {
    0 => [home.at]
    1 | -4 => [home.east(:north).at, home.east(:middle).at, home.east(:south).at]
    -1 | 4 => [home.west(:north).at, home.west(:middle).at, home.west(:south).at]
    2 | -3 => [
      home.east(:north).east(:north).at,
      home.east(:north).east(:south).at,
      home.east(:middle).east(:north).at,
      home.east(:middle).east(:middle).at,
      home.east(:south).east(:middle).at,
      home.east(:south).east(:south).at,
      home.west(:north).west(:north).west(:middle).at,
      home.west(:north).west(:middle).west(:south).at,
      home.west(:middle).west(:middle).west(:middle).at,
      home.west(:middle).west(:south).west(:south).at,
    ]
    else => [
      home.west(:north).west(:north).at,
      home.west(:south).west(:north).at,
      home.west(:north).west(:middle).at,
      home.west(:middle).west(:middle).at,
      home.west(:middle).west(:south).at,
      home.west(:south).west(:south).at,
      home.east(:middle).east(:north).east(:north).at,
      home.east(:south).east(:middle).east(:north).at,
      home.east(:middle).east(:middle).east(:middle).at,
      home.east(:south).east(:south).east(:middle).at,
    ]
  }
}

pub fn distance(globe: Globe, from: Cell, to: Cell) -> Int {
  require globe.has(from), globe.has(to)
  claim is_distance(globe, from, to, result)
  claim 0 <= result <= 3 * globe.size
  claim never panics

  lengths = images(globe, from, to.strip).map(image => flat_distance(image, to.at))
  least = lengths.min() else panic("a cell appears somewhere")
  proof within_means_near_an_image(globe, from, to, least)
  least
}

// Returns the heading of the first step of a shortest path, or none if there's nowhere to go. Of
// equally good headings, it takes the first clockwise from the northeast.
pub fn heading_toward(globe: Globe, from: Cell, to: Cell) -> Heading? {
  require globe.has(from), globe.has(to)
  claim never panics
  claim (result is none) == (from == to)
  claim if result is some(heading) {
    can_step(globe, Pose { cell: from, heading })
      and distance(globe, neighbor(globe, from, heading), to) == distance(globe, from, to) - 1
  }

  claim every other: Heading {
    if can_step(globe, Pose { cell: from, heading: other })
        and distance(globe, neighbor(globe, from, other), to) < distance(globe, from, to) {
      result is some(heading) and Int(heading) <= Int(other)
    }
  }

  if from == to { return none }

  proof some_step_is_closer(globe, from, to)
  proof no_step_gains_more_than_one(globe, from, to)
  left = distance(globe, from, to)
  exits(globe, from)
    .first_where(heading => distance(globe, neighbor(globe, from, heading), to) == left - 1)
}

pub proof fn distance_is_mutual(globe: Globe, a: Cell, b: Cell) {
  require globe.has(a), globe.has(b)
  claim distance(globe, a, b) == distance(globe, b, a)

  within_is_mutual(globe, a, b, distance(globe, a, b))
  within_is_mutual(globe, a, b, distance(globe, b, a))
}

pub proof fn only_the_start_is_no_steps_away(globe: Globe, from: Cell, to: Cell) {
  require globe.has(from), globe.has(to)
  claim distance(globe, from, to) >= 0
  claim (distance(globe, from, to) == 0) == (from == to)

  only_the_start_is_within_zero(globe, from, to, distance(globe, from, to))
}
