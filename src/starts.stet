// Judges how evenly the players' starting cells are spaced.
import ./distances { distance }
import ./globe { Cell, Globe }
import ./lattice { StepCount }

pub data Spacing {
  // For each player, the steps to each rival, nearest first.
  rivals: List<List<Int>>,
  // How much the players differ in the steps to their nearest rival, their second nearest, and so
  // on.
  spreads: List<Int>,
  is_even: Bool,
}

// Whether `steps` is the most that any two players differ by at that rank.
spec fn is_spread(rivals: [List<Int>], rank: Int, steps: Int) -> Bool {
  (every a in rivals { 0 <= rank < a.size })
    and (every a in rivals {
      every b in rivals { a[rank] - b[rank] <= steps }
    })
    and any a in rivals {
      any b in rivals { a[rank] - b[rank] == steps }
    }
}

pub fn judge(globe: Globe, starts: [Cell], tolerance: StepCount) -> Spacing {
  require starts.size >= 2, every start in starts { globe.has(start) }
  claim never panics
  claim result.rivals.size == starts.size
  claim every player, steps in result.rivals { steps == steps_to_rivals(globe, starts, player) }
  claim result.spreads.size == starts.size - 1
  claim every rank, steps in result.spreads { is_spread(result.rivals, rank, steps) }
  claim result.is_even == every steps in result.spreads { steps <= tolerance }
  claim result.is_even == every rank in 0..starts.size - 1 {
    every a in result.rivals {
      every b in result.rivals { a[rank] - b[rank] <= tolerance }
    }
  }

  rivals = List.filled_by(starts.size, player => steps_to_rivals(globe, starts, player))
  spreads = List.filled_by(starts.size - 1, rank => spread(rivals, rank))
  is_even = spreads.all(steps => steps <= tolerance)
  Spacing { rivals, spreads, is_even }
}

fn steps_to_rivals(globe: Globe, starts: [Cell], player: Size) -> List<Int> {
  require player < starts.size, every start in starts { globe.has(start) }
  claim result.size == starts.size - 1 and result.is_sorted()
  claim every steps in result { steps >= 0 }
  claim is_permutation(
    result,
    (starts[..player] + starts[player + 1..]).map(rival => distance(globe, starts[player], rival)),
  )

  others = starts[..player] + starts[player + 1..]
  others.map(rival => distance(globe, starts[player], rival)).sorted()
}

fn spread(rivals: [List<Int>], rank: Size) -> Int {
  require rivals.size > 0, every steps in rivals { rank < steps.size }
  proved require every steps in rivals { steps[rank] >= 0 }
  claim never panics
  claim every a in rivals {
    every b in rivals { a[rank] - b[rank] <= result }
  }

  claim any a in rivals {
    any b in rivals { a[rank] - b[rank] == result }
  }

  nearest = rivals.min_by(steps => steps[rank]) else panic("there are players")
  furthest = rivals.max_by(steps => steps[rank]) else panic("there are players")
  furthest[rank] - nearest[rank]
}

// If starts are called even, nobody has a rival on their doorstep while another player has room.
pub proof fn nobody_is_crowded_alone(
  globe: Globe,
  starts: [Cell],
  tolerance: StepCount,
  crowded: Size,
  rival: Size,
  other: Size,
) {
  require starts.size >= 2, every start in starts { globe.has(start) }
  require crowded < starts.size, rival < starts.size, other < starts.size, rival != crowded
  claim if judge(globe, starts, tolerance).is_even {
    any i in 0..starts.size {
      i != other
        and distance(globe, starts[other], starts[i])
          <= distance(globe, starts[crowded], starts[rival]) + tolerance
    }
  }

  nearest_rival_is_first(globe, starts, crowded)
  nearest_rival_is_first(globe, starts, other)
}

// Nor is anybody squeezed further out: however many rivals one player has within some reach, every
// other player has as many within that reach plus the tolerance.
pub proof fn nobody_is_outnumbered_alone(
  globe: Globe,
  starts: [Cell],
  tolerance: StepCount,
  crowded: Size,
  other: Size,
  reach: Int,
) {
  require starts.size >= 2, every start in starts { globe.has(start) }
  require crowded < starts.size, other < starts.size
  claim if judge(globe, starts, tolerance).is_even {
    rivals_within(globe, starts, crowded, reach)
      <= rivals_within(globe, starts, other, reach + tolerance)
  }

  if judge(globe, starts, tolerance).is_even {
    a = steps_to_rivals(globe, starts, crowded)
    b = steps_to_rivals(globe, starts, other)
    prove every rank in 0..a.size { b[rank] - a[rank] <= tolerance }
    prove a.count(steps => steps <= reach) <= b.count(steps => steps <= reach + tolerance)
    prove a.count(steps => steps <= reach) == rivals_within(globe, starts, crowded, reach)
    prove b.count(steps => steps <= reach + tolerance)
      == rivals_within(globe, starts, other, reach + tolerance)
  }
}

spec fn rivals_within(globe: Globe, starts: [Cell], player: Size, reach: Int) -> Int {
  require player < starts.size, every start in starts { globe.has(start) }

  others = starts[..player] + starts[player + 1..]
  others.count(rival => distance(globe, starts[player], rival) <= reach)
}

proof fn nearest_rival_is_first(globe: Globe, starts: [Cell], player: Size) {
  require starts.size >= 2, player < starts.size, every start in starts { globe.has(start) }
  claim every i in 0..starts.size {
    if i != player {
      steps_to_rivals(globe, starts, player)[0] <= distance(globe, starts[player], starts[i])
    }
  }

  claim any i in 0..starts.size {
    i != player
      and steps_to_rivals(globe, starts, player)[0] == distance(globe, starts[player], starts[i])
  }

  others = starts[..player] + starts[player + 1..]
  unsorted = others.map(rival => distance(globe, starts[player], rival))
  sorted = steps_to_rivals(globe, starts, player)
  prove every steps in unsorted { sorted.has(steps) and sorted[0] <= steps }
}
