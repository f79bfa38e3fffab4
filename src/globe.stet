// The globe's cells, and their addresses.
//
// The twenty faces are cut into five strips of four, which run from pole to pole. On a globe of
// size n, a strip is the part of the lattice from (0, 0) to (2n, n):
//
//            (0, 0)               the north pole
//            /    \
//       (0, n) -- (n, 0)
//            \    /    \
//            (n, n) -- (2n, 0)
//                 \    /
//                 (2n, n)         the south pole
//
// A strip's eastern border is the next strip's western border, and belongs to that next strip. Both
// poles belong to strip 0.
import ./lattice { Point }

// The largest size whose addresses all fit in an Int.
pub const max_size = 960_383_883

// The number of steps along each edge of a face.
pub type GlobeSize = Int where 1 <= it <= max_size

// Strips are numbered from west to east.
pub type Strip = Int where 0 <= it < 5

pub data Globe { size: GlobeSize }

// A cell is named by the strip that it belongs to, and its point in that strip.
pub data Cell { strip: Strip, at: Point }

pub fn Globe.north_pole(self) -> Cell { Cell { strip: 0, at: Point { x: 0, y: 0 } } }

pub fn Globe.south_pole(self) -> Cell { Cell { strip: 0, at: Point { x: 2 * @size, y: @size } } }

// Whether this is the one proper name of a cell of this globe.
pub fn Globe.has(self, cell: Cell) -> Bool {
  is_in_own_strip = 0 <= cell.at.x < 2 * @size and 1 <= cell.at.y <= @size
  is_in_own_strip or cell == @north_pole() or cell == @south_pole()
}

pub fn Globe.cell_count(self) -> Int { 10 * @size * @size + 2 }

// The north pole is 0, then come the strips in turn, and the south pole is last.
pub fn Globe.address(self, cell: Cell) -> Int {
  require @has(cell)
  claim never panics
  claim 0 <= result < @cell_count()

  if cell == @north_pole() { return 0 }
  if cell == @south_pole() { return @cell_count() - 1 }
  (cell.strip * 2 * @size + cell.at.x) * @size + cell.at.y
}

// Returns none if no cell has this address.
pub fn Globe.cell(self, address: Int) -> Cell? {
  claim never panics
  claim (result is not none) == (0 <= address < @cell_count())
  claim if result is some(cell) { @has(cell) and @address(cell) == address }

  if not (0 <= address < @cell_count()) { return none }
  if address == 0 { return @north_pole() }
  if address == @cell_count() - 1 { return @south_pole() }

  line = (address - 1) / @size
  at = Point { x: line % (2 * @size), y: (address - 1) % @size + 1 }
  Cell { strip: line / (2 * @size), at }
}

pub proof fn no_two_cells_share_an_address(globe: Globe, cell: Cell) {
  require globe.has(cell)
  claim globe.cell(globe.address(cell)) == cell
}

// A game may have saved these addresses, so their order mustn't change.
pub proof fn addresses_follow_the_strips(globe: Globe, a: Cell, b: Cell) {
  require globe.has(a), globe.has(b)
  claim globe.address(globe.north_pole()) == 0
  claim globe.address(globe.south_pole()) == 10 * globe.size * globe.size + 1
  claim if a != globe.south_pole() and b != globe.south_pole() {
    (globe.address(a) < globe.address(b)) == ((a.strip, a.at.x, a.at.y) < (b.strip, b.at.x, b.at.y))
  }
}
