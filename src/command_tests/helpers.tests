// The results and the seas that the tests of the commands share.
import server/scenarios { CommandResult, run_command, write_file }

// The sizes at which what's printed is compared with the model.
pub type SmallSize = Int where 1 <= it <= 4

pub fn printed(lines: Str) -> CommandResult { CommandResult { stdout: "{lines}\n" } }

pub fn uneven(lines: Str) -> CommandResult { CommandResult { ..printed(lines), exit_code: 1 } }

pub fn cut_short(lines: Str, reason: Str) -> CommandResult {
  CommandResult { ..printed(lines), exit_code: 1, stderr: "hexglobe: {reason}\n" }
}

pub fn no_route(from: Int, to: Int) -> CommandResult {
  CommandResult { exit_code: 1, stderr: "hexglobe: no route over land from {from} to {to}\n" }
}

pub fn refused(message: Str) -> CommandResult {
  CommandResult { exit_code: 2, stderr: "hexglobe: {message}\n" }
}

pub fn no_such_cell(name: Str, last_address: Int) -> Text {
  "there's no cell {name}: addresses run from 0 to {last_address}"
}

// The refusal of a sea file, on a globe of size 2.
pub fn bad_word(word: Str, line: Int, file: Str = "sea.txt") -> CommandResult {
  refused("line {line} of {file}: {no_such_cell(word, last_address: 41)}")
}

pub fn missing_file(name: Str) -> CommandResult {
  refused("can't read the sea: \"{name}\": no such file or folder")
}

// These cut a globe of size 2 in half, or nearly.
pub const equator = "4\n5\n12\n13\n20\n21\n28\n29\n36\n37\n"

pub const bridged_equator =
  "# the equator, but for a bridge at 21\n4 5 12 13 20\n\n28\t29 36 37  # 21\n4\n"

// Runs a command with a sea file that holds this text.
pub fn run_with_sea(command: Str, sea: [u8]) -> CommandResult {
  write_file("sea.txt", sea)
  run_command("{command} --sea sea.txt")
}

pub fn spaced(cells: [Int]) -> Text { cells.map(address => "{address}").join(" ") }
