// A globe, and which of its cells are at sea.
import ./globe { Cell, Globe }

// The largest size that may have a sea or be searched, since both keep something for every cell.
pub const max_searched_size = 1000

pub type World {
  pub readonly globe: Globe,
  // By address. It's empty until a cell is flooded, so a globe with no sea can be of any size.
  flooded: List<Bool> = [],
}
  claim @flooded.is_empty()
    or (@globe.size <= max_searched_size and @flooded.size == @globe.cell_count())

// Returns a world that's all land.
pub fn World.new(globe: Globe) -> World {
  claim result.globe == globe and not result.has_sea()
  claim every address: Int { not result.is_sea(address) }

  World { globe }
}

pub fn World.has_sea(self) -> Bool { not @flooded.is_empty() }

pub fn World.is_sea(self, address: Int) -> Bool {
  0 <= address < @flooded.size and @flooded[address]
}

pub fn World.is_land(self, cell: Cell) -> Bool {
  @globe.has(cell) and not (@has_sea() and @is_sea(@globe.address(cell)))
}

pub fn World.flood(edit self, address: Size) {
  require @globe.size <= max_searched_size, address < @globe.cell_count()
  claim @globe == old @globe
  claim every other: Int {
    @is_sea(other) == (other == address or (old self).is_sea(other))
  }

  @flooded.grow_to(@globe.cell_count(), false)
  @flooded[address] = true
}
