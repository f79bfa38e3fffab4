// Checks what a question names against the globe and its sea, and words each refusal.
import ./faces { Spot }
import ./globe { Cell, Globe }
import ./lattice { Heading }
import ./steps { Pose }
import ./world { World, max_searched_size }

// A question that makes no sense on this globe.
pub data BadQuestion { message: Text }

pub fn no_such_cell(globe: Globe, name: Str) -> Text {
  "there's no cell {name}: addresses run from 0 to {globe.cell_count() - 1}"
}

pub fn existing_cell(globe: Globe, address: Int) -> Cell {
  globe.cell(address) else fail BadQuestion { message: no_such_cell(globe, "{address}") }
}

pub fn cell_at_spot(globe: Globe, spot: Spot) -> Cell {
  if not spot.is_on(globe) {
    fail BadQuestion { message: "the weights must be 0 or more, and add up to {globe.size}" }
  }

  spot.cell(globe)
}

pub fn land_cell(world: World, address: Int) -> Cell {
  cell = existing_cell(world.globe, address)
  if not world.is_land(cell) { fail BadQuestion { message: "cell {address} is at sea" } }
  cell
}

pub fn starting_pose(world: World, address: Int, heading: Heading) -> Pose {
  pose = Pose { cell: land_cell(world, address), heading }
  if not steps.can_step(world.globe, pose) {
    fail BadQuestion { message: "cell {address} is a pentagon, with no {heading.name} side" }
  }

  pose
}

pub fn starting_cells(world: World, addresses: [Int]) -> List<Cell> {
  var cells = List<Cell>(), taken = Set<Int>()
  for address in addresses {
    cells.push(land_cell(world, address))
    if not taken.add(address) {
      fail BadQuestion { message: "two players start on cell {address}" }
    }
  }

  cells
}

// `feature` is the option or command that needs a search, as the user wrote it.
pub fn check_searchable(globe: Globe, feature: Str) {
  if globe.size > max_searched_size {
    fail BadQuestion { message: "{feature} only works up to size {max_searched_size}" }
  }
}
