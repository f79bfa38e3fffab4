// The file that lists the sea: addresses separated by white space, and comments that begin with #.
import ./world { World, max_searched_size }

const max_shown_chars = 40

pub data NotAnAddress { excerpt: Text }

// A bad word can be as long as its file, as in a list with commas.
fn excerpt(word: Str) -> Text {
  start = word.first_chars(max_shown_chars)
  if start.size < word.size { "{start}..." } else { word }
}

// Floods the cells that one line of the file lists.
pub fn read_line(edit world: World, line: [u8]) {
  require world.globe.size <= max_searched_size

  (listed, _) = line.cut('#')
  spaced = listed.replace("\u{b}", " ")  // `words` doesn't count a vertical tab as white space.
  for word in spaced.words() {
    if word.to_int() is some(address) and 0 <= address < world.globe.cell_count() {
      world.flood(address)
    } else {
      fail NotAnAddress { excerpt: excerpt(word.utf8_lossy()) }
    }
  }
}
