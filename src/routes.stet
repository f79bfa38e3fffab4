// Distances over land. Only a world with a sea has to be searched.
import ./distances
import ./globe { Cell }
import ./search { Mark, search }
import ./world { World }

// The shortest ways over land between one cell and every other.
pub type Routes {
  world: World,
  center: Cell,
  marks: List<Mark>,  // empty if there's no sea
}

pub fn Routes.new(world: World, center: Cell) -> Routes {
  require world.is_land(center)

  marks = if world.has_sea() { search(world, world.globe.address(center)) } else { [] }
  Routes { world, center, marks }
}

// Returns none if the cell can't be reached.
pub fn Routes.distance(self, cell: Cell) -> Int? {
  require @world.globe.has(cell)

  if not @world.has_sea() { return distances.distance(@world.globe, @center, cell) }
  mark = @marks[@world.globe.address(cell)]
  if mark.is_reached() { Int(mark.steps) } else { none }
}
