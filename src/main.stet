// Declares the command line, and sends each question to be checked and then answered.
import cli
import io
import ./answers { Output }
import ./faces { Face, Spot }
import ./globe { Globe, GlobeSize }
import ./lattice { Heading, StepCount }
import ./outcome { Outcome, report }
import ./questions {
  BadQuestion, cell_at_spot, check_searchable, existing_cell, land_cell, starting_cells,
  starting_pose,
}
import ./sea_file { read_world }
import ./shares { CellCount }
import ./starts { RivalCount }
import ./walks { Side }

// Answers questions about a globe of hexagons and twelve pentagons.
data Options {
  size: GlobeSize,  // the number of steps along each edge of the twenty faces
  command: Command,
}

type Command =
  | info  // count the cells, and list the pentagons
  | neighbors(cell: Int)  // list a cell's neighbors, clockwise, with their headings
  | cells  // list every cell, followed by its neighbors
  | locate(cell: Int)  // list the faces that a cell lies on, with its weights on each
  | address(face: Face, apex: Int, west: Int, east: Int)  // find the cell at a spot on a face
  | walk(cell: Int, heading: Heading, steps: StepCount, Walk)  // walk straight on, across seams
  | distance(from: Int, to: Int, Sea)  // count the fewest steps between two cells
  | path(from: Int, to: Int, Sea)  // list the cells and headings of a shortest path
  | ring(cell: Int, steps: StepCount, Sea)  // list the cells that are exactly so many steps away
  | starts(cells: Players, Starts)  // check how evenly two or more starting cells are spaced
  | land(cells: Players, Land)  // count the land that is nearest to each of two or more cells
  | map(Sea)  // print the globe unfolded, with labels on the edges that join

type Players = List<Int> where it.size >= 2, "must list two cells or more"

data Sea {
  sea: List<cli.File>,  // a file that lists cells at sea
}

data Walk {
  veer: Side?,          // bear this way at each pentagon, instead of stopping
  sea: List<cli.File>,  // a file that lists cells at sea
}

data Starts {
  tolerance: StepCount = 0,  // the widest spread that still counts as even
  nearest: RivalCount?,      // judge only the steps to each player's N nearest rivals
  sea: List<cli.File>,       // a file that lists cells at sea
}

data Land {
  tolerance: CellCount = 0,  // the widest spread that still counts as even
  sea: List<cli.File>,       // a file that lists cells at sea
}

Options is cli.Cli { size as "SIZE", command as "COMMAND" }
Sea is cli.Cli { sea as "--sea FILE" }
Walk is cli.Cli { veer as "--veer", sea as "--sea FILE" }

Starts is cli.Cli {
  tolerance as "--tolerance STEPS", nearest as "--nearest N", sea as "--sea FILE"
}

Land is cli.Cli { tolerance as "--tolerance CELLS", sea as "--sea FILE" }

fn answer(globe: Globe, command: Command, add: Output) -> Outcome {
  match command {
    :info => answers.print_info(globe, add)
    :neighbors(cell) => answers.print_neighbors(globe, existing_cell(globe, cell), add)
    :cells => answers.print_cells(globe, add)
    :locate(cell) => answers.print_spots(globe, existing_cell(globe, cell), add)
    :address(face, apex, west, east) =>
      answers.print_address(globe, cell_at_spot(globe, Spot { face, apex, west, east }), add)
    :walk(cell, heading, step_count, walk) => {
      world = read_world(globe, walk.sea)
      start = starting_pose(world, cell, heading)
      answers.print_walk(world, start, step_count, walk.veer, add)
    }
    :distance(from, to, options) => {
      world = read_world(globe, options.sea)
      answers.print_distance(world, land_cell(world, from), land_cell(world, to), add)
    }
    :path(from, to, options) => {
      world = read_world(globe, options.sea)
      answers.print_path(world, land_cell(world, from), land_cell(world, to), add)
    }
    :ring(cell, radius, options) => {
      world = read_world(globe, options.sea)
      answers.print_ring(world, land_cell(world, cell), radius, add)
    }
    :starts(players, options) => {
      world = read_world(globe, options.sea)
      cells = starting_cells(world, players)
      answers.print_starts(world, cells, options.tolerance, options.nearest, add)
    }
    :land(players, options) => {
      check_searchable(globe, "land")
      world = read_world(globe, options.sea)
      answers.print_land(world, starting_cells(world, players), options.tolerance, add)
    }
    :map(options) => answers.print_map(read_world(globe, options.sea), add)
  }
}

fn main() -> u8 {
  // Lost output is never passed off as an answer. `Console` can't report a loss, and Stet only
  // makes up for that when the exit code is 0.
  claim never uses Stdout except [io.with_stdout, cli.read, cli.report]
  claim if io.with_stdout failed _ { result >= 2 }

  options = cli.read<Options>("hexglobe", reject_repeats: true) catch e { return cli.report(e) }
  var outcome = Outcome.answered
  io.with_stdout(add => {
    outcome = answer(Globe { size: options.size }, options.command, add)
  }) catch e {
    outcome = match e {
      BadQuestion(question) => report(:refused, question.message)
      io.Error(reason) => report(:output_lost, "output was lost: {reason}")
    }
  }

  outcome.exit_code
}
