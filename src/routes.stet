// Distances, paths and rings over land. Only a world with a sea has to be searched.
import ./distances
import ./globe { Cell }
import ./lattice { Heading, StepCount }
import ./rings
import ./search { Mark, search }
import ./steps { exits, neighbor }
import ./world { World }

// The shortest ways over land between one cell and every other.
pub type Routes {
  world: World,
  center: Cell,
  marks: List<Mark>,  // empty if there's no sea
}

pub fn Routes.new(world: World, center: Cell) -> Routes {
  require world.is_land(center)

  marks = if world.has_sea() { search(world, [world.globe.address(center)]) } else { [] }
  Routes { world, center, marks }
}

// Returns none if the cell can't be reached.
pub fn Routes.distance(self, cell: Cell) -> Int? {
  require @world.globe.has(cell)

  if not @world.has_sea() { return distances.distance(@world.globe, @center, cell) }
  mark = @marks[@world.globe.address(cell)]
  if mark.is_reached() { Int(mark.steps) } else { none }
}

// The fewest steps over land, or none if there's no way.
pub fn distance(world: World, from: Cell, to: Cell) -> Int? {
  require world.is_land(from), world.globe.has(to)

  Routes(world, from).distance(to)
}

// Returns the heading of the first step of a shortest path to the center, or none if there's no
// step to take. Of equally good headings, it takes the first clockwise from the northeast.
pub fn Routes.heading(self, cell: Cell) -> Heading? {
  require @world.globe.has(cell)

  globe = @world.globe
  if not @world.has_sea() { return distances.heading_toward(globe, cell, @center) }
  left = try @distance(cell)
  exits(globe, cell).first_where(heading => @distance(neighbor(globe, cell, heading)) == left - 1)
}

// Lists the cells that are exactly `radius` steps from the center, in order of address.
pub fn Routes.ring(self, radius: StepCount) -> List<Cell> {
  if not @world.has_sea() { return rings.ring(@world.globe, @center, radius) }

  var cells = List<Cell>()
  for address, mark in @marks {
    if mark.steps == radius {
      cells.push(@world.globe.cell(address) else panic("each mark is a cell's"))
    }
  }

  cells
}
