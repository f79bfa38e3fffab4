// Counts the steps over land to every cell, by a breadth-first search.
import arrays
import ./globe { Globe }
import ./lattice { Heading }
import ./steps { Pose, can_step, neighbor }
import ./world { World, max_searched_size }

// What the search found at one cell. It's kept small, since there may be ten million.
pub data Mark { steps: i32 }

const unreached = Mark { steps: -1 }

pub fn Mark.is_reached(self) -> Bool { @steps >= 0 }

// Returns a mark for each address.
pub fn search(world: World, start: Size) -> List<Mark> {
  require world.globe.size <= max_searched_size, start < world.globe.cell_count()

  var marks = List.filled(world.globe.cell_count(), unreached), frontier: List<Size> = [start]
  marks[start] = Mark { steps: 0 }
  while not frontier.is_empty() {
    var next = List<Size>()
    for from in frontier {
      mark = Mark { steps: marks[from].steps + 1 }
      for to in neighbors(world.globe, from) {
        if world.is_sea(to) or marks[to].is_reached() { continue }
        marks[to] = mark
        next.push(to)
      }
    }

    frontier = next
  }

  marks
}

// A pentagon lists one of its neighbors twice.
fn neighbors(globe: Globe, address: Size) -> [Size; 6] {
  require globe.size <= max_searched_size

  cell = globe.cell(address) else panic("the address is in range")
  arrays.map([Heading.ne, :e, :se, :sw, :w, :nw], heading => {
    exit = if can_step(globe, Pose { cell, heading }) { heading } else { :ne }
    globe.address(neighbor(globe, cell, exit))
  })
}
