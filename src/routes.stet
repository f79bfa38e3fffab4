// Distances, paths and rings over land. Only a world with a sea has to be searched.
part proofs/routes

import ./distances
import ./globe { Cell, Globe, no_two_cells_share_an_address }
import ./lattice { Heading, StepCount }
import ./rings
import ./search { Mark, a_step_touches, can_reach, is_land_address, search, touches }
import ./steps { Pose, can_step, exits, neighbor, step, turning_around_leads_back }
import ./world { World, max_searched_size }

// The shortest ways over land between one cell and every other.
pub type Routes {
  pub readonly world: World,
  pub readonly center: Cell,
  marks: List<Mark>,  // empty if there's no sea
}
  claim @world.is_land(@center)
  claim if @world.has_sea() {
    hold_fewest_steps(@world, @world.globe.address(@center), @marks)
  }

// Whether `fewest` is the length of the shortest way over land, or none if there's no way at all.
pub spec fn is_fewest(world: World, from: Int, to: Int, fewest: Int?) -> Bool {
  match fewest {
    some(least) => can_reach(world, from, to, least) and every length: Int {
      if can_reach(world, from, to, length) { least <= length }
    }
    none => every length: Int { not can_reach(world, from, to, length) }
  }
}

pub fn Routes.new(world: World, center: Cell) -> Routes {
  require world.is_land(center)
  claim never panics
  claim terminates
  claim result.world == world and result.center == center

  marks = if world.has_sea() { search(world, [world.globe.address(center)]) } else { [] }
  Routes { world, center, marks }
}

// Returns none if the cell can't be reached.
pub fn Routes.distance(self, cell: Cell) -> Int? {
  require @world.globe.has(cell)
  claim never panics
  claim terminates
  claim is_fewest(@world, @world.globe.address(@center), @world.globe.address(cell), result)
  claim if result is some(length) { length >= 0 and @world.is_land(cell) }

  if not @world.has_sea() {
    proof distance_without_sea_is_fewest(@world, @center, cell)
    return distances.distance(@world.globe, @center, cell)
  }

  mark = @marks[@world.globe.address(cell)]
  if mark.is_reached() { Int(mark.steps) } else { none }
}

// The fewest steps over land, or none if there's no way.
pub fn distance(world: World, from: Cell, to: Cell) -> Int? {
  require world.is_land(from), world.globe.has(to)
  claim never panics
  claim terminates
  claim is_fewest(world, world.globe.address(from), world.globe.address(to), result)
  claim if not world.has_sea() { result == distances.distance(world.globe, from, to) }

  Routes(world, from).distance(to)
}

// Returns the heading of the first step of a shortest path to the center, or none if there's no
// step to take. Of equally good headings, it takes the first clockwise from the northeast.
pub fn Routes.heading(self, cell: Cell) -> Heading? {
  require @world.globe.has(cell)
  claim never panics
  claim (result is none) == (cell == @center or @distance(cell) is none)
  claim if result is some(heading) {
    can_step(@world.globe, Pose { cell, heading })
      and @world.is_land(neighbor(@world.globe, cell, heading))
      and @distance(cell) is some(left)
      and @distance(neighbor(@world.globe, cell, heading)) is some(after)
      and after == left - 1
  }

  claim every other: Heading {
    if can_step(@world.globe, Pose { cell, heading: other })
        and @distance(cell) is some(left)
        and @distance(neighbor(@world.globe, cell, other)) is some(after)
        and after < left {
      result is some(heading) and Int(heading) <= Int(other)
    }
  }

  globe = @world.globe
  if not @world.has_sea() {
    proof distances_without_sea_are_mutual(globe, @center)
    return distances.heading_toward(globe, cell, @center)
  }

  proof some_step_is_closer(self, cell)
  proof no_step_gains_more_than_one(self, cell)
  left = try @distance(cell)
  exits(globe, cell).first_where(heading => @distance(neighbor(globe, cell, heading)) == left - 1)
}

// Lists the cells that are exactly `radius` steps from the center, in order of address.
pub fn Routes.ring(self, radius: StepCount) -> List<Cell> {
  claim never panics
  claim every cell in result { @world.is_land(cell) and @distance(cell) == radius }
  claim every cell: Cell {
    if @world.globe.has(cell) and @distance(cell) == radius { result.has(cell) }
  }

  claim every i in 0..result.size {
    every j in 0..i {
      @world.globe.address(result[j]) < @world.globe.address(result[i])
    }
  }

  globe = @world.globe
  if not @world.has_sea() { return rings.ring(globe, @center, radius) }

  var cells = List<Cell>()
  for address, mark in @marks {
    invariant every cell in cells {
      globe.has(cell) and globe.address(cell) < address and @distance(cell) == radius
    }

    invariant every cell: Cell {
      if globe.has(cell) and globe.address(cell) < address and @distance(cell) == radius {
        cells.has(cell)
      }
    }

    proof addresses_name_their_cells(globe)
    if mark.steps == radius {
      cells.push(globe.cell(address) else panic("each mark is a cell's"))
    }
  }

  cells
}

// So a path, which is found from its end, is as long as the distance from its start.
pub proof fn distance_is_mutual(world: World, a: Cell, b: Cell) {
  require world.is_land(a), world.is_land(b)
  claim distance(world, a, b) == distance(world, b, a)

  (from, to) = (world.globe.address(a), world.globe.address(b))
  if distance(world, a, b) is some(length) { a_way_leads_back(world, from, to, length) }
  if distance(world, b, a) is some(length) { a_way_leads_back(world, to, from, length) }
}

// `route` is any list of land cells in which each is a neighbor of the one before.
pub proof fn no_route_is_shorter(world: World, route: [Cell], headings: [Heading]) {
  require route.size == headings.size + 1
  require every cell in route { world.is_land(cell) }
  require every i, heading in headings {
    can_step(world.globe, Pose { cell: route[i], heading })
      and neighbor(world.globe, route[i], heading) == route[i + 1]
  }

  claim distance(world, route[0], route[headings.size]) is some(length) and length <= headings.size

  a_route_reaches_its_end(world, route, headings)
}
