// Judges how evenly the players' starting cells are spaced.
part proofs/starts

import ./globe { Cell }
import ./lattice { StepCount }
import ./routes { Routes, distance }
import ./world { World }

pub type RivalCount = Int where it >= 1

pub type Verdict =
  | even
  | wide_spread    // a spread is none, or above the tolerance
  | unequal_reach  // no spread is, but some players can reach more rivals than others
  | no_reach       // no player can reach a rival

pub data Spacing {
  // For each player, the steps to each rival that they can reach, nearest first.
  rivals: List<List<Int>>,
  // How much the players differ in the steps to their nearest rival, their second nearest, and so
  // on, for as many rivals as are judged. It's none if only some of them can reach that many
  // rivals, and 0 if nobody can.
  spreads: List<Int?>,
  verdict: Verdict,
}

pub fn Spacing.is_even(self) -> Bool { @verdict == :even }

// Every start but the player's own. The code works this out for itself, so that a slip in one of
// them can't go unnoticed.
spec fn rivals_of(starts: [Cell], player: Size) -> List<Cell> {
  require player < starts.size

  starts[..player] + starts[player + 1..]
}

// Whether `steps` is the most that any two players differ by at that rank.
spec fn is_spread(rivals: [List<Int>], rank: Int, steps: Int) -> Bool {
  (every a in rivals { 0 <= rank < a.size })
    and (every a in rivals {
      every b in rivals { a[rank] - b[rank] <= steps }
    })
    and any a in rivals {
      any b in rivals { a[rank] - b[rank] == steps }
    }
}

// With `nearest`, only the steps to that many rivals count. A further rival still counts towards
// how many a player can reach.
pub fn judge(
  world: World,
  starts: [Cell],
  tolerance: StepCount,
  nearest: RivalCount? = none,
) -> Spacing {
  require starts.size >= 2, every start in starts { world.is_land(start) }
  claim never panics
  claim result.rivals.size == starts.size
  claim every player, steps in result.rivals { steps == steps_to_rivals(world, starts, player) }
  claim result.spreads.size
    == if nearest is some(count) and count < starts.size { count } else { starts.size - 1 }

  claim every rank, spread in result.spreads {
    if every a in result.rivals { rank < a.size } {
      spread is some(steps) and is_spread(result.rivals, rank, steps)
    } else if every a in result.rivals { rank >= a.size } {
      spread == 0
    } else {
      spread is none
    }
  }

  claim (result.verdict != :wide_spread)
    == every spread in result.spreads { spread is some(steps) and steps <= tolerance }

  claim (result.verdict == :no_reach) == every steps in result.rivals { steps.is_empty() }

  // A full table always shows why it's uneven.
  claim if result.spreads.size == starts.size - 1 { result.verdict != :unequal_reach }

  claim result.is_even() == every a in result.rivals {
    every b in result.rivals {
      a.size == b.size
        and a.size > 0
        and every rank in 0..min(a.size, nearest else a.size) { a[rank] - b[rank] <= tolerance }
    }
  }

  rivals = List.filled_by(starts.size, player => steps_to_rivals(world, starts, player))
  rival_count = starts.size - 1
  spreads = List.filled_by(min(nearest else rival_count, rival_count), rank => {
    if rivals.all(steps => rank < steps.size) { return some(spread(rivals, rank)) }
    if rivals.any(steps => rank < steps.size) { none } else { some(0) }
  })

  verdict: Verdict = if rivals.all(steps => steps.is_empty()) {
    :no_reach
  } else if not spreads.all(spread => spread is some(steps) and steps <= tolerance) {
    :wide_spread
  } else if rivals.all(steps => steps.size == rivals[0].size) {
    :even
  } else {
    :unequal_reach
  }

  prove every a in rivals {
    every b in rivals {
      if a.size < b.size and a.size < spreads.size { spreads[a.size] is none }
    }
  }

  prove every a in rivals {
    every b in rivals {
      every rank in 0..min(a.size, nearest else a.size) {
        rank < spreads.size
          and if spreads[rank] is some(steps) { rank < b.size and a[rank] - b[rank] <= steps }
      }
    }
  }

  Spacing { rivals, spreads, verdict }
}

fn steps_to_rivals(world: World, starts: [Cell], player: Size) -> List<Int> {
  require player < starts.size, every start in starts { world.is_land(start) }
  claim result.size <= starts.size - 1 and result.is_sorted()
  claim if not world.has_sea() { result.size == starts.size - 1 }
  claim every steps in result { steps >= 0 }
  claim is_permutation(
    result,
    rivals_of(starts, player).filter_map(rival => distance(world, starts[player], rival)),
  )

  from_player = Routes(world, starts[player])
  others = starts[..player] + starts[player + 1..]
  others.filter_map(rival => from_player.distance(rival)).sorted()
}

fn spread(rivals: [List<Int>], rank: Size) -> Int {
  require rivals.size > 0, every steps in rivals { rank < steps.size }
  proved require every steps in rivals { steps[rank] >= 0 }
  claim never panics
  claim every a in rivals {
    every b in rivals { a[rank] - b[rank] <= result }
  }

  claim any a in rivals {
    any b in rivals { a[rank] - b[rank] == result }
  }

  closest_row = rivals.min_by(steps => steps[rank]) else panic("there are players")
  furthest_row = rivals.max_by(steps => steps[rank]) else panic("there are players")
  furthest_row[rank] - closest_row[rank]
}

// Judging the nearest rivals leaves the first columns of the full table as they are. If that's all
// of them, it changes nothing.
pub proof fn nearest_keeps_the_first_columns(
  world: World,
  starts: [Cell],
  tolerance: StepCount,
  nearest: RivalCount,
) {
  require starts.size >= 2, every start in starts { world.is_land(start) }

  spec full = judge(world, starts, tolerance)
  spec near = judge(world, starts, tolerance, nearest)
  claim near.rivals == full.rivals and near.spreads == full.spreads.first_items(nearest)
  claim if nearest >= starts.size - 1 { near.verdict == full.verdict }
}

// Even starts make a game: every player has a rival whose army theirs can meet.
pub proof fn everybody_can_meet_a_rival(
  world: World,
  starts: [Cell],
  tolerance: StepCount,
  nearest: RivalCount?,
  player: Size,
) {
  require starts.size >= 2, player < starts.size, every start in starts { world.is_land(start) }
  claim if judge(world, starts, tolerance, nearest).is_even() {
    any rival in 0..starts.size {
      rival != player and distance(world, starts[player], starts[rival]) is not none
    }
  }

  first_in_row_is_a_rival(world, starts, player)
}

// If starts are called even, nobody is crowded while another player has room. However many rivals
// one player has within some reach, every other player has as many within that reach plus the
// tolerance, or else at least `nearest`.
pub proof fn nobody_is_outnumbered_alone(
  world: World,
  starts: [Cell],
  tolerance: StepCount,
  nearest: RivalCount?,
  crowded: Size,
  other: Size,
  reach: Int,
) {
  require starts.size >= 2, every start in starts { world.is_land(start) }
  require crowded < starts.size, other < starts.size
  claim if judge(world, starts, tolerance, nearest).is_even() {
    around_other = rivals_within(world, starts, other, reach + tolerance)
    rivals_within(world, starts, crowded, reach) <= around_other
      or (nearest is some(count) and count <= around_other)
  }

  if judge(world, starts, tolerance, nearest).is_even() {
    a = steps_to_rivals(world, starts, crowded)
    b = steps_to_rivals(world, starts, other)
    first_beyond = b.count(steps => steps <= reach + tolerance)
    prove if first_beyond < min(a.size, nearest else a.size) {
      b[first_beyond] - a[first_beyond] <= tolerance
    }

    sorted_steps_within_reach_come_first(a, reach)
    sorted_steps_within_reach_come_first(b, reach + tolerance)

    // Both players' rows count their real rivals.
    row_counts_the_rivals_within(world, starts, crowded, reach)
    row_counts_the_rivals_within(world, starts, other, reach + tolerance)
  }
}

spec fn is_within_reach(world: World, from: Cell, to: Cell, reach: Int) -> Bool {
  require world.is_land(from), world.is_land(to)

  distance(world, from, to) is some(steps) and steps <= reach
}

spec fn rivals_within(world: World, starts: [Cell], player: Size, reach: Int) -> Int {
  require player < starts.size, every start in starts { world.is_land(start) }

  rivals_of(starts, player).count(rival => is_within_reach(world, starts[player], rival, reach))
}

// If starts are called even, nobody is cut off from more of their rivals than another player is.
pub proof fn nobody_is_stranded_alone(
  world: World,
  starts: [Cell],
  tolerance: StepCount,
  nearest: RivalCount?,
  player: Size,
  other: Size,
) {
  require starts.size >= 2, every start in starts { world.is_land(start) }
  require player < starts.size, other < starts.size
  claim if judge(world, starts, tolerance, nearest).is_even() {
    rivals_reached(world, starts, player) == rivals_reached(world, starts, other)
  }

  // Both players' rows count their real rivals, and even starts have rows of one length.
  row_counts_the_rivals_reached(world, starts, player)
  row_counts_the_rivals_reached(world, starts, other)
}

spec fn rivals_reached(world: World, starts: [Cell], player: Size) -> Int {
  require player < starts.size, every start in starts { world.is_land(start) }

  rivals_of(starts, player).count(rival => distance(world, starts[player], rival) is not none)
}
