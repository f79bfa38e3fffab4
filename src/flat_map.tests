// These tests read the printed map as a person would, and check it against the globe.
import ./distances { distance }
import ./faces
import ./globe { Cell, max_size }
import ./steps

data Word { text: Text, middle: Int }

// Sizes whose addresses have two, three and four digits.
const sizes = [1, 2, 3, 4, 10]

// Tries each size with no sea, with every third cell at sea, and with nothing but sea.
fn each_world() -> World {
  var world = World(Globe { size: each(sizes) })
  if each(none, some(3), some(1)) is some(period) {
    for address in 0..world.globe.cell_count() {
      if address % period == 0 { world.flood(address) }
    }
  }

  world
}

fn words_in(line: Str) -> List<Word> {
  var words = List<Word>(), at = 0
  for text in line.replace("-", " ").split(' ') {
    if not text.is_empty() { words.push(Word { text, middle: at + (text.size - 1) / 2 }) }
    at += text.size + 1
  }

  words
}

fn map_text(world: World) -> Text {
  var bytes = List<u8>()
  draw(world, piece => bytes.extend(piece))
  bytes.into_text() else panic("a map is text")
}

// Even lines hold cells, and odd lines hold the marks of edges.
fn read_map(world: World) -> List<List<Word>> {
  map_text(world).lines().map(line => words_in(line))
}

fn Word.address(self) -> Int {
  @text.trim_chars(ascii_set("()*~")).to_int() else panic("not a cell")
}

fn Word.cell(self, globe: Globe) -> Cell { globe.cell(@address()) else panic("no such cell") }

fn Word.is_repeat(self) -> Bool { @text.starts_with("(") }

fn nearest(line: [Word], column: Int) -> Word {
  line.min_by(word => (word.middle - column).abs()) else panic("a line is never empty")
}

test "each cell is shown once without brackets, with a star if it's a pentagon" {
  world = each_world()
  globe = world.globe
  lines = read_map(world)
  var shown = List<Int>()
  for i in 0..lines.size by 2 {
    for word in lines[i].filter(word => not word.is_repeat()) {
      shown.push(word.address())
      expect word.text.ends_with("*") == (steps.exits(globe, word.cell(globe)).size == 5)
    }
  }

  expect shown.sorted() == List.filled_by(globe.cell_count(), address => address)
}

test "a sea cell has a ~ straight after its address, wherever it's drawn" {
  world = each_world()
  lines = read_map(world)
  for i in 0..lines.size by 2 {
    for word in lines[i] {
      name = if world.is_sea(word.address()) { "{word.address()}~" } else { "{word.address()}" }
      expect word.text == name or word.text == "{name}*" or word.text == "({name})"
    }
  }
}

test "a cell's neighbors are drawn where their headings point" {
  world = each_world()
  globe = world.globe
  lines = read_map(world)
  var neighbors_seen = 0
  for i in 0..lines.size by 2 {
    for word in lines[i].filter(word => not word.is_repeat()) {
      for heading in steps.exits(globe, word.cell(globe)) {
        line = lines.get(i + 2 * (heading.dx + heading.dy)) else continue
        column = word.middle + (heading.dx - heading.dy) * cell_width(world) / 2
        beside = line.first_where(other => other.middle == column) else continue

        // Near the tip of a gap, the cell that's next on the page is across the gap.
        if beside.address() == word.address() { continue }
        expect beside.cell(globe) == steps.neighbor(globe, word.cell(globe), heading)
        neighbors_seen += 1
      }
    }
  }

  expect neighbors_seen >= 3 * globe.cell_count()
}

test "each of the eleven labels is on two edges, which have the same cells" {
  world = each_world()
  globe = world.globe
  lines = read_map(world)
  var counts = Map<(Text, Int, Int), Int>(), labels = Set<Text>()
  for i in 1..lines.size by 2 {
    for mark in lines[i] {
      (above, below) = (nearest(lines[i - 1], mark.middle), nearest(lines[i + 1], mark.middle))
      expect distance(globe, above.cell(globe), below.cell(globe)) == 1
      if mark.text is "/" | "\\" { continue }
      counts.increment((mark.text, above.address(), below.address()))
      _ = labels.add(mark.text)
    }
  }

  expect labels.size == 11
  expect counts.size == 11 * globe.size
  expect counts.all((_, count) => count == 2)
}

// Whether a step between two neighbors runs along an edge, and so lies on two faces.
fn is_along_edge(globe: Globe, from: Cell, to: Cell) -> Bool {
  far_spots = faces.spots(globe, to)
  faces.spots(globe, from).count(near => far_spots.any(far => far.face == near.face)) == 2
}

test "every edge of a face is traced, midway between its cells, and nothing else is" {
  world = each_world()
  globe = world.globe
  lines = read_map(world)
  var traced = Set<(Int, Int)>()
  for i in 1..lines.size by 2 {
    for mark in lines[i] {
      (above, below) = (nearest(lines[i - 1], mark.middle), nearest(lines[i + 1], mark.middle))
      expect is_along_edge(globe, above.cell(globe), below.cell(globe))
      expect (above.middle + below.middle - 2 * mark.middle).abs() <= 1
      if mark.text is "/" | "\\" { expect (mark.text == "/") == (below.middle < above.middle) }
      _ = traced.add((above.address(), below.address()))
    }
  }

  // Twenty of the thirty edges slope, and the other ten lie along two lines of the map.
  expect traced.size == 20 * globe.size
  for i, line in map_text(world).lines() {
    is_level_edge = i == 2 * globe.size or i == 4 * globe.size
    expect if is_level_edge { not line.trim_start().has(' ') } else { not line.has('-') }
  }
}

test "a cell of the largest globe has a name, whatever its address" {
  world = World(Globe { size: max_size })
  expect cell_name(world, 0, world.globe.south_pole().at) == "9223372027261576891*"
}

type SeenEnough {}

test "a huge map comes in small pieces, even where it's blank" {
  var bytes_seen = 0
  draw(World(Globe { size: 1_000_000 }), piece => {
    expect piece.size <= 65_536
    bytes_seen += piece.size
    if bytes_seen > 30_000_000 { fail SeenEnough {} }
  }) catch SeenEnough(_) {}
}

test "a gap keeps its width, however many pieces it takes" {
  width = each(0, max_gap_piece - 1, max_gap_piece, max_gap_piece + 1, 3 * max_gap_piece)
  var pen = Pen {}, line = List<u8>()
  pen.write("a", width, " ", piece => line.extend(piece))
  pen.write("b", 2 * width + 1, "-", piece => line.extend(piece))
  expect line.utf8() == "{" ".repeat(width)}a{"-".repeat(width)}b"
}
