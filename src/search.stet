// Finds how far each cell is from the nearest start, by a breadth-first search over land.
import arrays
import ./globe { Globe }
import ./lattice { Heading }
import ./steps { Pose, can_step, neighbor }
import ./world { World, max_searched_size }

// What the search found at one cell. It's kept small, since there may be ten million.
pub data Mark {
  steps: i32,
  // The first and last of the nearest starts, by position in their list. They differ at a tie.
  first: u32,
  last: u32,
}

const unreached = Mark { steps: -1, first: 0, last: 0 }

pub fn Mark.is_reached(self) -> Bool { @steps >= 0 }

// Notes one more way to reach a cell, which is no shorter than any before it. Returns true if it's
// the first.
fn Mark.reach(edit self, way: Mark) -> Bool {
  if not @is_reached() {
    self = way
    return true
  }

  if @steps == way.steps {
    @first = min(@first, way.first)
    @last = max(@last, way.last)
  }

  false
}

// Returns a mark for each address. All the starts spread out together, so a thousand of them take
// no longer than one.
pub fn search(world: World, starts: [Size]) -> List<Mark> {
  require world.globe.size <= max_searched_size, starts.size <= world.globe.cell_count()
  require every start in starts { start < world.globe.cell_count() }

  var marks = List.filled(world.globe.cell_count(), unreached), frontier = List<Size>()
  for i, start in starts {
    if marks[start].reach(Mark { steps: 0, first: u32(i), last: u32(i) }) { frontier.push(start) }
  }

  while not frontier.is_empty() {
    var next = List<Size>()
    for from in frontier {
      way = Mark { ..marks[from], steps: marks[from].steps + 1 }
      for to in neighbors(world.globe, from) {
        if not world.is_sea(to) and marks[to].reach(way) { next.push(to) }
      }
    }

    frontier = next
  }

  marks
}

// A pentagon lists one of its neighbors twice.
fn neighbors(globe: Globe, address: Size) -> [Size; 6] {
  require globe.size <= max_searched_size

  cell = globe.cell(address) else panic("the address is in range")
  arrays.map([Heading.ne, :e, :se, :sw, :w, :nw], heading => {
    exit = if can_step(globe, Pose { cell, heading }) { heading } else { :ne }
    globe.address(neighbor(globe, cell, exit))
  })
}
