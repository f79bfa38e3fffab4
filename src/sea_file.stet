// Reads the files that list the sea. Each has addresses separated by white space, and comments that
// run from a # to the end of the line. LF, CR LF and CR alone each end one line.
import cli
import io
import ./globe { Globe }
import ./questions { BadQuestion, check_searchable, no_such_cell }
import ./world { World, max_searched_size }

const max_shown_chars = 40

type NotAnAddress { excerpt: Text }

// A cell is sea if any of the files lists it. With no file, the world is all land, and may be of
// any size.
pub fn read_world(globe: Globe, files: [cli.File]) -> World {
  if not files.is_empty() { check_searchable(globe, "--sea") }

  var world = World(globe)
  for file in files { read_file(edit world, file) }
  world
}

fn read_file(edit world: World, file: cli.File) {
  require world.globe.size <= max_searched_size

  var line_number = 0
  io.reader(file.path()).each_line(lines => {
    // `each_line` ends a line at LF or CR LF, but not at a CR alone.
    for line in lines.split('\r') {
      line_number += 1
      read_line(edit world, line)
    }
  }) catch e {
    fail BadQuestion {
      message: match e {
        NotAnAddress(bad) =>
          "line {line_number} of {file.text()}: {no_such_cell(world.globe, bad.excerpt)}"
        // The error's own path may be tidied or escaped, so it isn't always the name given.
        io.Error(failure) => "can't read the sea: \"{file.text()}\": {failure.reason}"
      },
    }
  }
}

// Floods the cells that one line of the file lists.
fn read_line(edit world: World, line: [u8]) {
  require world.globe.size <= max_searched_size

  (listed, _) = line.cut('#')
  spaced = listed.replace("\u{b}", " ")  // `words` doesn't count a vertical tab as white space.
  for word in spaced.words() {
    if word.to_int() is some(address) and 0 <= address < world.globe.cell_count() {
      world.flood(address)
    } else {
      fail NotAnAddress { excerpt: excerpt(word.utf8_lossy()) }
    }
  }
}

// A bad word can be as long as its file, as in a list with commas.
fn excerpt(word: Str) -> Text {
  start = word.first_chars(max_shown_chars)
  if start.size < word.size { "{start}..." } else { word }
}
