// Prints the answer to each command's question, once that has been checked.
import io
import unicode
import ./faces
import ./flat_map
import ./globe { Cell, Globe }
import ./lattice { StepCount }
import ./outcome { Outcome, report }
import ./routes { Routes }
import ./shares { CellCount }
import ./starts { RivalCount }
import ./steps { Pose }
import ./walks { Side }
import ./world { World }

// Adds text to the answer, and fails once any of it has been lost.
pub type Output = fn([u8]) fails io.Error

fn addresses(globe: Globe, cells: [Cell]) -> Text {
  cells.map(cell => "{globe.address(cell)}").join(" ")
}

pub fn print_info(globe: Globe, add: Output) -> Outcome {
  add("cells: {globe.cell_count()}\n")
  add("hexagons: {globe.cell_count() - 12}\n")
  add("pentagons: {addresses(globe, steps.pentagons(globe))}\n")
  add("north pole: {globe.address(globe.north_pole())}\n")
  add("south pole: {globe.address(globe.south_pole())}\n")
  :answered
}

pub fn print_neighbors(globe: Globe, cell: Cell, add: Output) -> Outcome {
  for heading in steps.exits(globe, cell) {
    add("{heading.name} {globe.address(steps.neighbor(globe, cell, heading))}\n")
  }

  :answered
}

pub fn print_cells(globe: Globe, add: Output) -> Outcome {
  for address in 0..globe.cell_count() {
    cell = globe.cell(address) else panic("every address below the count has a cell")
    neighbors = steps.exits(globe, cell).map(heading => steps.neighbor(globe, cell, heading))
    add("{address}: {addresses(globe, neighbors)}\n")
  }

  :answered
}

pub fn print_spots(globe: Globe, cell: Cell, add: Output) -> Outcome {
  for spot in faces.spots(globe, cell) {
    add("face {spot.face}: apex {spot.apex}, west {spot.west}, east {spot.east}\n")
  }

  :answered
}

pub fn print_address(globe: Globe, cell: Cell, add: Output) -> Outcome {
  add("{globe.address(cell)}\n")
  :answered
}

fn print_pose(globe: Globe, pose: Pose, add: Output) {
  add("{globe.address(pose.cell)} {pose.heading.name}\n")
}

pub fn print_walk(
  world: World,
  start: Pose,
  step_count: StepCount,
  veer: Side?,
  add: Output,
) -> Outcome {
  globe = world.globe
  var pose = start
  print_pose(globe, pose, add)
  for done in 0..step_count {
    arrival = steps.step(globe, pose)
    if not world.is_land(arrival.cell) {
      address = globe.address(arrival.cell)
      return report(
        :walk_cut_short,
        "stopped after {done.with_noun("step", "steps")}: cell {address} is at sea",
      )
    }

    pose = walks.onward(globe, arrival, veer) else {
      add("{globe.address(arrival.cell)}\n")
      if done + 1 == step_count { return :answered }
      return report(
        :walk_cut_short,
        "stopped at a pentagon after {(done + 1).with_noun("step", "steps")} (see --veer)",
      )
    }

    print_pose(globe, pose, add)
  }

  :answered
}

fn report_no_route(globe: Globe, from: Cell, to: Cell) -> Outcome {
  report(:no_route, "no route over land from {globe.address(from)} to {globe.address(to)}")
}

pub fn print_distance(world: World, from: Cell, to: Cell, add: Output) -> Outcome {
  distance = routes.distance(world, from, to) else return report_no_route(world.globe, from, to)
  add("{distance}\n")
  :answered
}

pub fn print_path(world: World, from: Cell, to: Cell, add: Output) -> Outcome {
  globe = world.globe
  to_goal = Routes(world, to)
  if to_goal.distance(from) is none { return report_no_route(globe, from, to) }

  var cell = from
  while to_goal.heading(cell) is some(heading) {
    print_pose(globe, Pose { cell, heading }, add)
    cell = steps.neighbor(globe, cell, heading)
  }

  add("{globe.address(cell)}\n")
  :answered
}

pub fn print_ring(world: World, center: Cell, radius: StepCount, add: Output) -> Outcome {
  for cell in Routes(world, center).ring(radius) { add("{world.globe.address(cell)}\n") }
  :answered
}

pub fn print_starts(
  world: World,
  cells: [Cell],
  tolerance: StepCount,
  nearest: RivalCount?,
  add: Output,
) -> Outcome {
  spacing = starts.judge(world, cells, tolerance, nearest)
  shown = spacing.spreads.size
  var rows = List<List<Text>>()
  for player, cell in cells {
    steps_away = List.filled_by(shown, rank => spacing.rivals[player].get(rank))
    rows.push(table_row("cell {world.globe.address(cell)}", steps_away))
  }

  rows.push(table_row("spread", spacing.spreads))
  alignments =
    List.filled_by(shown + 1, column => if column == 0 { unicode.Align.left } else { :right })

  add("steps to rivals, nearest first:\n")
  add(unicode.format_table(rows, alignments))
  allowed = tolerance.with_noun("step", "steps")
  match spacing.verdict {
    :even => add("even: no spread is above {allowed}\n")
    :wide_spread => add("uneven: a spread is above {allowed}\n")
    :unequal_reach => add("uneven: some players can reach more rivals than others\n")
    :no_reach => add("uneven: no player can reach a rival\n")
  }

  if spacing.is_even() { :answered } else { :uneven }
}

fn table_row(title: Str, numbers: [Int?]) -> List<Text> {
  var row: List<Text> = [title]
  for number in numbers {
    row.push(if number is some(steps) { "{steps}" } else { "-" })
  }

  row
}

pub fn print_land(world: World, cells: [Cell], tolerance: CellCount, add: Output) -> Outcome {
  land = shares.divide(world, cells)
  for player, cell in cells {
    add("cell {world.globe.address(cell)}: {land.by_player[player]}\n")
  }

  add("shared: {land.shared}\n")
  add("unreached: {land.unreached}\n")
  add("sea: {land.sea}\n")
  add("spread: {land.spread()}\n")
  is_even = land.is_even(tolerance)
  verdict = if is_even { "even: the spread is not" } else { "uneven: the spread is" }
  add("{verdict} above {tolerance.with_noun("cell", "cells")}\n")
  if is_even { :answered } else { :uneven }
}

pub fn print_map(world: World, add: Output) -> Outcome {
  flat_map.draw(world, add)
  add("\n{flat_map.legend}\n")
  if world.has_sea() { add("{flat_map.sea_legend}\n") }
  :answered
}
