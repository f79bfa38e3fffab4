// Reads the command line, and prints the answer to its question.
import cli
import io
import system
import unicode
import ./faces { Face, Spot }
import ./flat_map
import ./globe { Cell, Globe, GlobeSize }
import ./lattice { Heading, StepCount }
import ./questions {
  BadQuestion, cell_at_spot, check_searchable, existing_cell, land_cell, starting_cells,
  starting_pose,
}
import ./routes { Routes }
import ./sea_file { read_world }
import ./shares { CellCount }
import ./starts { RivalCount }
import ./steps { Pose }
import ./walks { Side }
import ./world { World }

// Answers questions about a globe of hexagons and twelve pentagons.
data Options {
  size: GlobeSize,  // the number of steps along each edge of the twenty faces
  command: Command,
}

type Command =
  | info  // count the cells, and list the pentagons
  | neighbors(cell: Int)  // list a cell's neighbors, clockwise, with their headings
  | cells  // list every cell, followed by its neighbors
  | locate(cell: Int)  // list the faces that a cell lies on, with its weights on each
  | address(face: Face, apex: Int, west: Int, east: Int)  // find the cell at a spot on a face
  | walk(cell: Int, heading: Heading, steps: StepCount, Walk)  // walk straight on, across seams
  | distance(from: Int, to: Int, Sea)  // count the fewest steps between two cells
  | path(from: Int, to: Int, Sea)  // list the cells and headings of a shortest path
  | ring(cell: Int, steps: StepCount, Sea)  // list the cells that are exactly so many steps away
  | starts(cells: Players, Starts)  // check how evenly two or more starting cells are spaced
  | land(cells: Players, Land)  // count the land that is nearest to each of two or more cells
  | map(Sea)  // print the globe unfolded, with labels on the edges that join

type Players = List<Int> where it.size >= 2, "must list two cells or more"

data Sea {
  sea: List<cli.File>,  // a file that lists cells at sea
}

data Walk {
  veer: Side?,          // bear this way at each pentagon, instead of stopping
  sea: List<cli.File>,  // a file that lists cells at sea
}

data Starts {
  tolerance: StepCount = 0,  // the widest spread that still counts as even
  nearest: RivalCount?,      // judge only the steps to each player's N nearest rivals
  sea: List<cli.File>,       // a file that lists cells at sea
}

data Land {
  tolerance: CellCount = 0,  // the widest spread that still counts as even
  sea: List<cli.File>,       // a file that lists cells at sea
}

Options is cli.Cli { size as "SIZE", command as "COMMAND" }
Sea is cli.Cli { sea as "--sea FILE" }
Walk is cli.Cli { veer as "--veer", sea as "--sea FILE" }

Starts is cli.Cli {
  tolerance as "--tolerance STEPS", nearest as "--nearest N", sea as "--sea FILE"
}

Land is cli.Cli { tolerance as "--tolerance CELLS", sea as "--sea FILE" }

// Adds text to the answer, and fails once any of it has been lost.
type Output = fn([u8]) fails io.Error

fn addresses(globe: Globe, cells: [Cell]) -> Text {
  cells.map(cell => "{globe.address(cell)}").join(" ")
}

fn print_info(globe: Globe, add: Output) {
  add("cells: {globe.cell_count()}\n")
  add("hexagons: {globe.cell_count() - 12}\n")
  add("pentagons: {addresses(globe, steps.pentagons(globe))}\n")
  add("north pole: {globe.address(globe.north_pole())}\n")
  add("south pole: {globe.address(globe.south_pole())}\n")
}

fn print_neighbors(globe: Globe, cell: Cell, add: Output) {
  for heading in steps.exits(globe, cell) {
    add("{heading.name} {globe.address(steps.neighbor(globe, cell, heading))}\n")
  }
}

fn print_cells(globe: Globe, add: Output) {
  for address in 0..globe.cell_count() {
    cell = globe.cell(address) else panic("every address below the count has a cell")
    neighbors = steps.exits(globe, cell).map(heading => steps.neighbor(globe, cell, heading))
    add("{address}: {addresses(globe, neighbors)}\n")
  }
}

fn print_spots(globe: Globe, cell: Cell, add: Output) {
  for spot in faces.spots(globe, cell) {
    add("face {spot.face}: apex {spot.apex}, west {spot.west}, east {spot.east}\n")
  }
}

fn print_address(globe: Globe, cell: Cell, add: Output) { add("{globe.address(cell)}\n") }

fn print_pose(globe: Globe, pose: Pose, add: Output) {
  add("{globe.address(pose.cell)} {pose.heading.name}\n")
}

// Returns the exit code, which is 1 if a pentagon or the sea cut the walk short.
fn print_walk(world: World, start: Pose, step_count: StepCount, veer: Side?, add: Output) -> u8 {
  globe = world.globe
  var pose = start
  print_pose(globe, pose, add)
  for done in 0..step_count {
    arrival = steps.step(globe, pose)
    if not world.is_land(arrival.cell) {
      address = globe.address(arrival.cell)
      return report(1, "stopped after {done.with_noun("step", "steps")}: cell {address} is at sea")
    }

    pose = walks.onward(globe, arrival, veer) else {
      add("{globe.address(arrival.cell)}\n")
      if done + 1 == step_count { return 0 }
      return report(
        1,
        "stopped at a pentagon after {(done + 1).with_noun("step", "steps")} (see --veer)",
      )
    }

    print_pose(globe, pose, add)
  }

  0
}

fn report_no_route(globe: Globe, from: Cell, to: Cell) -> u8 {
  report(1, "no route over land from {globe.address(from)} to {globe.address(to)}")
}

// Returns the exit code, which is 1 if there's no route.
fn print_distance(world: World, from: Cell, to: Cell, add: Output) -> u8 {
  distance = routes.distance(world, from, to) else return report_no_route(world.globe, from, to)
  add("{distance}\n")
  0
}

// Returns the exit code, which is 1 if there's no route.
fn print_path(world: World, from: Cell, to: Cell, add: Output) -> u8 {
  globe = world.globe
  to_goal = Routes(world, to)
  if to_goal.distance(from) is none { return report_no_route(globe, from, to) }

  var cell = from
  while to_goal.heading(cell) is some(heading) {
    print_pose(globe, Pose { cell, heading }, add)
    cell = steps.neighbor(globe, cell, heading)
  }

  add("{globe.address(cell)}\n")
  0
}

fn print_ring(world: World, center: Cell, radius: StepCount, add: Output) {
  for cell in Routes(world, center).ring(radius) { add("{world.globe.address(cell)}\n") }
}

// Returns the exit code, which is 1 if the starts are uneven.
fn print_starts(world: World, players: Players, options: Starts, add: Output) -> u8 {
  spacing = starts.judge(world, starting_cells(world, players), options.tolerance, options.nearest)
  shown = spacing.spreads.size
  var rows = List<List<Text>>()
  for player, address in players {
    steps_away = List.filled_by(shown, rank => spacing.rivals[player].get(rank))
    rows.push(table_row("cell {address}", steps_away))
  }

  rows.push(table_row("spread", spacing.spreads))
  alignments =
    List.filled_by(shown + 1, column => if column == 0 { unicode.Align.left } else { :right })

  add("steps to rivals, nearest first:\n")
  add(unicode.format_table(rows, alignments))
  tolerance = options.tolerance.with_noun("step", "steps")
  match spacing.verdict {
    :even => add("even: no spread is above {tolerance}\n")
    :wide_spread => add("uneven: a spread is above {tolerance}\n")
    :unequal_reach => add("uneven: some players can reach more rivals than others\n")
    :no_reach => add("uneven: no player can reach a rival\n")
  }

  if spacing.is_even() { 0 } else { 1 }
}

fn table_row(title: Str, numbers: [Int?]) -> List<Text> {
  var row: List<Text> = [title]
  for number in numbers {
    row.push(if number is some(steps) { "{steps}" } else { "-" })
  }

  row
}

// Returns the exit code, which is 1 if the shares are uneven.
fn print_land(world: World, players: Players, tolerance: CellCount, add: Output) -> u8 {
  land = shares.divide(world, starting_cells(world, players))
  for player, address in players { add("cell {address}: {land.by_player[player]}\n") }

  add("shared: {land.shared}\n")
  add("unreached: {land.unreached}\n")
  add("sea: {land.sea}\n")
  add("spread: {land.spread()}\n")
  is_even = land.is_even(tolerance)
  verdict = if is_even { "even: the spread is not" } else { "uneven: the spread is" }
  add("{verdict} above {tolerance.with_noun("cell", "cells")}\n")
  if is_even { 0 } else { 1 }
}

fn print_map(world: World, add: Output) {
  flat_map.draw(world, add)
  add("\n{flat_map.legend}\n")
  if world.has_sea() { add("{flat_map.sea_legend}\n") }
}

fn answer(globe: Globe, command: Command, add: Output) -> u8 {
  match command {
    :info => print_info(globe, add)
    :neighbors(cell) => print_neighbors(globe, existing_cell(globe, cell), add)
    :cells => print_cells(globe, add)
    :locate(cell) => print_spots(globe, existing_cell(globe, cell), add)
    :address(face, apex, west, east) =>
      print_address(globe, cell_at_spot(globe, Spot { face, apex, west, east }), add)
    :walk(cell, heading, step_count, walk) => {
      world = read_world(globe, walk.sea)
      start = starting_pose(world, cell, heading)
      return print_walk(world, start, step_count, walk.veer, add)
    }
    :distance(from, to, options) => {
      world = read_world(globe, options.sea)
      return print_distance(world, land_cell(world, from), land_cell(world, to), add)
    }
    :path(from, to, options) => {
      world = read_world(globe, options.sea)
      return print_path(world, land_cell(world, from), land_cell(world, to), add)
    }
    :ring(cell, radius, options) => {
      world = read_world(globe, options.sea)
      print_ring(world, land_cell(world, cell), radius, add)
    }
    :starts(players, options) => {
      world = read_world(globe, options.sea)
      return print_starts(world, players, options, add)
    }
    :land(players, options) => {
      check_searchable(globe, "land")
      return print_land(read_world(globe, options.sea), players, options.tolerance, add)
    }
    :map(options) => print_map(read_world(globe, options.sea), add)
  }

  0
}

fn report(exit_code: u8, message: Str) -> u8 {
  io.report(exit_code, "hexglobe: {system.unquoted_line(message)}")
}

fn main() -> u8 {
  // Lost output is never passed off as an answer. `Console` can't report a loss, and Stet only
  // makes up for that when the exit code is 0.
  claim never uses Stdout except [io.with_stdout, cli.read, cli.report]
  claim if io.with_stdout failed _ { result >= 2 }

  options = cli.read<Options>("hexglobe", reject_repeats: true) catch e { return cli.report(e) }
  var exit_code: u8 = 0
  io.with_stdout(add => {
    exit_code = answer(Globe { size: options.size }, options.command, add)
  }) catch e {
    return match e {
      BadQuestion(question) => report(2, question.message)
      io.Error(reason) => report(101, "output was lost: {reason}")
    }
  }

  exit_code
}
