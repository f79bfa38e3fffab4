// Reads the command line, and prints the answer to its question.
import cli
import ./globe { Globe, GlobeSize }

// Answers questions about a globe of hexagons and twelve pentagons.
data Options {
  size: GlobeSize,  // the number of steps along each edge of the twenty faces
  command: Command,
}

type Command =
  | info  // count the cells

Options is cli.Cli { size as "SIZE", command as "COMMAND" }

fn print_info(globe: Globe) {
  Console.print("cells: {globe.cell_count()}")
  Console.print("hexagons: {globe.cell_count() - 12}")
  Console.print("north pole: {globe.address(globe.north_pole())}")
  Console.print("south pole: {globe.address(globe.south_pole())}")
}

fn main() -> u8 {
  options = cli.read<Options>("hexglobe") catch e { return cli.report(e) }
  globe = Globe { size: options.size }
  match options.command {
    :info => print_info(globe)
  }

  0
}
