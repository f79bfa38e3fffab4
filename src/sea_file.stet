// The file that lists the sea: addresses separated by white space, and comments that begin with #.
import ./world { World, max_searched_size }

pub data NotAnAddress { word: Text }

// Floods the cells that one line of the file lists.
pub fn read_line(edit world: World, line: [u8]) {
  require world.globe.size <= max_searched_size

  (listed, _) = line.cut('#')
  spaced = listed.replace("\u{b}", " ")  // `words` doesn't count a vertical tab as white space.
  for word in spaced.words() {
    if word.to_int() is some(address) and 0 <= address < world.globe.cell_count() {
      world.flood(address)
    } else {
      fail NotAnAddress { word: word.utf8_lossy() }
    }
  }
}
