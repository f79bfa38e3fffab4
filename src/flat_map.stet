// Draws the globe unfolded, as text: the five strips lie side by side, joined at their middle
// seams.
//
// Lines of cells alternate with lines that trace the faces' edges. A fold is drawn as a line, and a
// cut as its label. Each cut is on the map twice, once for each of the faces that it parts.
import ./globe { Cell, Globe, Strip }
import ./lattice { Heading, Point }
import ./seams { cell_at_point, strip_to_east }
import ./steps { is_pentagon }
import ./world { World }

pub const legend = """
  Edges with the same letter join. North is up. A star marks a pentagon.
  Brackets mark a repeat of a cell. Read its headings from where it has none.
  """

pub const sea_legend = "A ~ marks a cell that's at sea."

// These are by the strip to the east of the cut.
const northern_labels: [Str; 5] = ["A", "B", "C", "D", "E"]
const southern_labels: [Str; 5] = ["F", "G", "H", "I", "J"]

// The one middle seam that's cut, which makes the map's two ends.
const end_label = "K"

// Passes the map to `add` a piece at a time, since even one line can be too long to hold.
pub fn draw<E>(world: World, add: fn([u8]) fails E) {
  for row in 0..=3 * world.globe.size {
    draw_cells(world, row, add)
    if row < 3 * world.globe.size { draw_edges_below(world, row, add) }
  }
}

fn draw_cells<E>(world: World, row: Int, add: fn([u8]) fails E) {
  globe = world.globe
  is_fold = row == globe.size or row == 2 * globe.size
  var pen = Pen {}
  for_each_point(globe, row, (strip, at) => {
    if is_drawn_by_next_strip(globe, strip, at) { return }
    name = cell_name(world, strip, at)
    gap = if is_fold and pen.column > 0 { "-" } else { " " }
    pen.write(name, column_of(world, strip, at) - (name.size - 1) / 2, gap, add)
  })

  add("\n")
}

fn draw_edges_below<E>(world: World, row: Int, add: fn([u8]) fails E) {
  globe = world.globe
  slant = cell_width(world) / 4
  var pen = Pen {}
  for_each_point(globe, row, (strip, at) => {
    column = column_of(world, strip, at)
    if southwest_edge(globe, strip, at) is some(mark) { pen.write(mark, column - slant, " ", add) }
    if southeast_edge(globe, strip, at) is some(mark) { pen.write(mark, column + slant, " ", add) }
  })

  add("\n")
}

// Visits the points that are `row` steps below the north pole, from west to east.
fn for_each_point<E>(globe: Globe, row: Int, visit: fn(Strip, Point) fails E) {
  for strip in 0..5 {
    for x in max(0, row - globe.size)..=min(2 * globe.size, row) {
      visit(strip, Point { x, y: row - x })
    }
  }
}

fn is_drawn_by_next_strip(globe: Globe, strip: Strip, at: Point) -> Bool {
  strip < 4 and at.y == 0 and at.x >= globe.size
}

fn cell_name(world: World, strip: Strip, at: Point) -> Text {
  cell = cell_at_point(world.globe, strip, at)
  address = world.globe.address(cell)
  wave = if world.is_sea(address) { "~" } else { "" }
  if cell.strip != strip { return "({address}{wave})" }
  if is_pentagon(world.globe, cell) { "{address}{wave}*" } else { "{address}{wave}" }
}

// The mark for the step to the southwest of a point, if that runs along a face's edge.
fn southwest_edge(globe: Globe, strip: Strip, at: Point) -> Str? {
  if at.y == globe.size { return none }
  if at.x == 0 { return northern_labels[strip] }
  if at.x == globe.size { return "/" }
  if at.x == 2 * globe.size { return southern_labels[strip_to_east(strip)] }
  none
}

fn southeast_edge(globe: Globe, strip: Strip, at: Point) -> Str? {
  if at.x == 2 * globe.size or is_drawn_by_next_strip(globe, strip, at) { return none }
  is_northern = at.x < globe.size
  if at.y == 0 {
    return if is_northern { northern_labels[strip_to_east(strip)] } else { end_label }
  }

  if at.y < globe.size { return none }
  if not is_northern { return southern_labels[strip] }
  if strip == 0 { end_label } else { "\\" }
}

// There's room for the longest address, its brackets and a space, and for a ~ if there's any sea.
// It's even, since each row is shifted by half a cell.
fn cell_width(world: World) -> Int {
  ("{world.globe.cell_count() - 1}".size + 3 + Int(world.has_sea())).round_up(2)
}

fn column_of(world: World, strip: Strip, at: Point) -> Int {
  half_cells = (2 * strip + 1) * world.globe.size + at.x - at.y + 1
  half_cells * (cell_width(world) / 2)
}

// How far along a line the drawing has got.
type Pen { column: Int = 0 }

// On the largest globe a gap is billions of columns wide, so it's filled this many at a time.
const max_gap_piece = 4096

// Fills the gap up to `column`, and puts the text there.
fn Pen.write<E>(edit self, text: Str, column: Int, gap: Str, add: fn([u8]) fails E) {
  while column - @column > max_gap_piece {
    add(gap.repeat(max_gap_piece))
    @column += max_gap_piece
  }

  add(gap.repeat(column - @column) + text)
  @column = column + text.size
}

// A step down the map, from a point of a strip. The edges of the faces are drawn as such steps.
spec data Stroke { strip: Strip, from: Point, is_southwest: Bool }

spec fn Stroke.has_label(self, globe: Globe, label: Str) -> Bool {
  0 <= @from.x <= 2 * globe.size
    and 0 <= @from.y <= globe.size
    and label != "/"
    and label != "\\"
    and if @is_southwest {
      southwest_edge(globe, @strip, @from) == label
    } else {
      southeast_edge(globe, @strip, @from) == label
    }
}

spec fn Stroke.to(self) -> Point {
  @from.moved(if @is_southwest { :sw } else { :se })
}

// Wherever a label appears in one row, it's between the same two cells.
pub proof fn edges_with_one_label_join(globe: Globe, a: Stroke, b: Stroke, label: Str) {
  require a.has_label(globe, label), b.has_label(globe, label)
  require a.from.x + a.from.y == b.from.x + b.from.y
  claim cell_at_point(globe, a.strip, a.from) == cell_at_point(globe, b.strip, b.from)
  claim cell_at_point(globe, a.strip, a.to()) == cell_at_point(globe, b.strip, b.to())
}
