// Finds how far each cell is from the nearest start, by a breadth-first search over land. Cells go
// by their addresses here.
part proofs/search

import ./globe { Cell, Globe, no_two_cells_share_an_address }
import ./lattice { Heading }
import ./steps { Pose, are_neighbors, can_step, neighbor }
import ./world { World, max_searched_size }

pub spec fn touches(globe: Globe, from: Int, to: Int) -> Bool {
  opaque
  globe.cell(from) is some(a) and globe.cell(to) is some(b) and are_neighbors(globe, a, b)
}

pub spec fn is_land_address(world: World, address: Int) -> Bool {
  0 <= address < world.globe.cell_count() and not world.is_sea(address)
}

// Whether there's a way of at most so many steps, on which every cell is land.
pub spec fn can_reach(world: World, from: Int, to: Int, steps: Int) -> Bool {
  decreases steps

  if steps < 0 or not is_land_address(world, to) { return false }
  from == to or any via: Int {
    touches(world.globe, via, to) and can_reach(world, from, via, steps - 1)
  }
}

// What the search found at one cell. It's kept small, since there may be ten million.
pub data Mark {
  steps: i32,
  // The first and last of the nearest starts, by position in their list. They differ at a tie.
  first: u32,
  last: u32,
}

const unreached = Mark { steps: -1, first: 0, last: 0 }

pub fn Mark.is_reached(self) -> Bool { @steps >= 0 }

// Allows for one more way to reach the cell, which is no shorter than any before it.
fn Mark.merged(self, way: Mark) -> Mark {
  if not @is_reached() { return way }
  if @steps != way.steps { return self }
  Mark { steps: @steps, first: min(@first, way.first), last: max(@last, way.last) }
}

// Whether the mark allows for a way of so many steps from that start.
pub spec fn Mark.covers(self, start: Int, steps: Int) -> Bool {
  @is_reached() and (@steps < steps or (@steps == steps and @first <= start <= @last))
}

// Whether the two starts that the mark names can really reach the cell in its steps.
pub spec fn Mark.is_true(self, world: World, starts: [Size], address: Size) -> Bool {
  @first <= @last < starts.size
    and can_reach(world, starts[@first], address, @steps)
    and can_reach(world, starts[@last], address, @steps)
}

// Returns a mark for each address. All the starts spread out together, so a thousand of them take
// no longer than one.
pub fn search(world: World, starts: [Size]) -> List<Mark> {
  require world.globe.size <= max_searched_size, starts.size <= world.globe.cell_count()
  proved require every start in starts { is_land_address(world, start) }
  claim never panics
  claim terminates
  claim result.size == world.globe.cell_count()
  claim every address, mark in result {
    if mark.is_reached() { mark.is_true(world, starts, address) }
  }

  claim every address, mark in result {
    every i, start in starts {
      every steps: Int {
        if can_reach(world, start, address, steps) { mark.covers(i, steps) }
      }
    }
  }

  var marks = List.filled(world.globe.cell_count(), unreached), frontier = List<Size>()
  for i, start in starts {
    invariant frontier.size == marks.count(mark => mark.is_reached())
    invariant every address, mark in marks {
      if mark.is_reached() {
        mark.steps == 0 and frontier.has(address) and mark.is_true(world, starts, address)
      }
    }

    invariant every j in 0..i { marks[starts[j]].covers(j, 0) }

    if not marks[start].is_reached() { frontier.push(start) }
    marks[start] = marks[start].merged(Mark { steps: 0, first: u32(i), last: u32(i) })
  }

  var steps = 0
  while not frontier.is_empty() {
    invariant are_true(world, starts, marks)
    invariant is_searched(world, marks, steps, frontier, [])
    invariant steps >= 0 and steps + frontier.size <= marks.count(mark => mark.is_reached())
    decreases marks.size - steps

    var next = List<Size>()
    for i, from in frontier {
      invariant are_true(world, starts, marks)
      invariant is_searched(world, marks, steps, frontier[i..], next)
      invariant steps + 1 + next.size <= marks.count(mark => mark.is_reached())

      spec marks_before = marks
      spec next_before = next
      step_out(world, from, edit marks, edit next)
      proof one_more_is_searched(
        world,
        steps,
        frontier[i..],
        marks_before,
        next_before,
        marks,
        next,
      )
    }

    frontier = next
    steps += 1
  }

  prove every address, mark in marks {
    every i, start in starts {
      every length: Int {
        if can_reach(world, start, address, length) { mark.covers(i, length) }
      }
    }
  } by {
    settled_marks_cover_every_way(world, marks, i, start, address, length)
  }

  marks
}

// Marks the land beside a cell as one step further, and adds what's newly reached to `next`.
fn step_out(world: World, from: Size, edit marks: List<Mark>, edit next: List<Size>) {
  require world.globe.size <= max_searched_size, marks.size == world.globe.cell_count()
  require from < marks.size, next.size <= marks.size
  proved require 0 <= marks[from].steps < marks.size
  claim never panics
  claim terminates
  claim has_stepped_out(world, from, old marks, marks)
  claim lists_newly_reached(old marks, old next, marks, next)
  claim marks.count(mark => mark.is_reached()) - next.size
    == (old marks).count(mark => mark.is_reached()) - (old next).size

  way = Mark { ..marks[from], steps: marks[from].steps + 1 }
  beside = neighbors(world.globe, from)
  for i, to in beside {
    invariant every address, mark in old marks {
      marks[address]
        == if beside[..i].has(address) and not world.is_sea(address) {
          mark.merged(way)
        } else {
          mark
        }
    }

    if world.is_sea(to) { continue }
    if not marks[to].is_reached() { next.push(to) }
    marks[to] = marks[to].merged(way)
  }
}

// There are always six, so that the search needn't allocate a list for each of ten million cells. A
// pentagon fills its sixth place with a repeat, which does no harm: merging the same way into a
// mark twice changes nothing.
fn neighbors(globe: Globe, address: Size) -> [Size; 6] {
  require globe.size <= max_searched_size, address < globe.cell_count()
  claim never panics
  claim every to in result { to < globe.cell_count() and touches(globe, address, to) }
  claim every to: Size {
    if touches(globe, address, to) { result.has(to) }
  }

  cell = globe.cell(address) else panic("the address is in range")
  [
    address_toward(globe, cell, :ne),
    address_toward(globe, cell, :e),
    address_toward(globe, cell, :se),
    address_toward(globe, cell, :sw),
    address_toward(globe, cell, :w),
    address_toward(globe, cell, :nw),
  ]
}

// Every cell has a side to the northeast, so that stands in for a pentagon's missing one.
fn address_toward(globe: Globe, cell: Cell, heading: Heading) -> Size {
  require globe.size <= max_searched_size, globe.has(cell)
  claim result < globe.cell_count() and touches(globe, globe.address(cell), result)

  exit = if can_step(globe, Pose { cell, heading }) { heading } else { :ne }
  proof a_step_touches(globe, cell, exit)
  globe.address(neighbor(globe, cell, exit))
}
