// Why the search finds the true fewest steps, and every start that ties for them.
//
// A mark only ever names ways that exist. Once a cell has been stepped out from, it's settled: its
// neighbors' marks allow for a step from it. When all are settled, no way has been missed.
part of search

spec fn are_true(world: World, starts: [Size], marks: [Mark]) -> Bool {
  (every address, mark in marks {
    if mark.is_reached() { mark.is_true(world, starts, address) }
  }) and every i, start in starts { start < marks.size and marks[start].covers(i, 0) }
}

spec fn is_settled(world: World, marks: [Mark], from: Size) -> Bool {
  from < marks.size and every to, mark in marks {
    if touches(world.globe, from, to) and not world.is_sea(to) {
      mark.covers(marks[from].first, marks[from].steps + 1)
        and mark.covers(marks[from].last, marks[from].steps + 1)
    }
  }
}

// The state of the search while `waiting` has cells that are `steps` away still to step out from.
spec fn is_searched(
  world: World,
  marks: [Mark],
  steps: Int,
  waiting: [Size],
  next: [Size],
) -> Bool {
  (every address in waiting { address < marks.size and marks[address].steps == steps })
    and (every address in next { address < marks.size and marks[address].steps == steps + 1 })
    and every address, mark in marks {
      if mark.is_reached() {
        waiting.has(address)
          or next.has(address)
          or (mark.steps <= steps and is_settled(world, marks, address))
      }
    }
}

spec fn has_stepped_out(world: World, from: Size, before: [Mark], after: [Mark]) -> Bool {
  after.size == before.size
    and from < before.size
    and before[from].steps < i32.max_value()
    and every to, mark in before {
      after[to]
        == if touches(world.globe, from, to) and not world.is_sea(to) {
          mark.merged(Mark { ..before[from], steps: i32(before[from].steps + 1) })
        } else {
          mark
        }
    }
}

spec fn lists_newly_reached(before: [Mark], listed: [Size], after: [Mark], next: [Size]) -> Bool {
  after.size == before.size and every address: Size {
    next.has(address)
      == (listed.has(address)
        or (address < before.size
          and not before[address].is_reached()
          and after[address].is_reached()))
  }
}

proof fn one_more_is_searched(
  world: World,
  steps: Int,
  waiting: [Size],
  before: [Mark],
  listed: [Size],
  after: [Mark],
  next: [Size],
) {
  require steps >= 0, waiting.size > 0, is_searched(world, before, steps, waiting, listed)
  require waiting[0] < before.size, before[waiting[0]].first <= before[waiting[0]].last
  require has_stepped_out(world, waiting[0], before, after)
  require lists_newly_reached(before, listed, after, next)
  claim is_searched(world, after, steps, waiting[1..], next)
}

proof fn settled_marks_cover_every_way(
  world: World,
  marks: [Mark],
  i: Int,
  start: Size,
  to: Int,
  steps: Int,
) {
  require marks.size == world.globe.cell_count(), start < marks.size, marks[start].covers(i, 0)
  require every address, mark in marks {
    if mark.is_reached() { is_settled(world, marks, address) }
  }

  claim if can_reach(world, start, to, steps) {
    0 <= to < marks.size and marks[to].covers(i, steps)
  }

  decreases steps

  if steps > 0 {
    prove every via: Int {
      if can_reach(world, start, via, steps - 1) {
        0 <= via < marks.size and marks[via].covers(i, steps - 1)
      }
    } by {
      settled_marks_cover_every_way(world, marks, i, start, via, steps - 1)
    }
  }
}

pub proof fn a_step_touches(globe: Globe, cell: Cell, heading: Heading) {
  require can_step(globe, Pose { cell, heading })
  claim touches(globe, globe.address(cell), globe.address(neighbor(globe, cell, heading)))

  no_two_cells_share_an_address(globe, cell)
}

pub proof fn more_steps_reach_as_far(world: World, from: Int, to: Int, steps: Int, more: Int) {
  claim if can_reach(world, from, to, steps) and steps <= more { can_reach(world, from, to, more) }
  decreases steps

  if 0 < steps <= more {
    prove every via: Int {
      if can_reach(world, from, via, steps - 1) { can_reach(world, from, via, more - 1) }
    } by {
      more_steps_reach_as_far(world, from, via, steps - 1, more - 1)
    }
  }
}
