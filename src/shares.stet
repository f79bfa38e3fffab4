// Divides the land among the players: each cell goes to whoever is nearest.
import ./globe { Cell }
import ./search { search }
import ./world { World, max_searched_size }

pub type CellCount = Int where it >= 0

pub data Shares {
  by_player: List<Int>,
  shared: Int = 0,     // two or more players tie for nearest
  unreached: Int = 0,  // land that nobody can get to
  sea: Int = 0,
}

pub fn divide(world: World, starts: [Cell]) -> Shares {
  require world.globe.size <= max_searched_size, starts.size <= world.globe.cell_count()
  require every start in starts { world.is_land(start) }

  var shares = Shares { by_player: List.filled(starts.size, 0) }
  for address, mark in search(world, starts.map(start => world.globe.address(start))) {
    if world.is_sea(address) {
      shares.sea += 1
    } else if not mark.is_reached() {
      shares.unreached += 1
    } else if mark.first != mark.last {
      shares.shared += 1
    } else {
      shares.by_player[mark.first] += 1
    }
  }

  shares
}

// The largest share less the smallest.
pub fn Shares.spread(self) -> Int {
  require not @by_player.is_empty()

  largest = @by_player.max() else panic("there are players")
  smallest = @by_player.min() else panic("there are players")
  largest - smallest
}

pub fn Shares.is_even(self, tolerance: CellCount) -> Bool {
  require not @by_player.is_empty()

  @spread() <= tolerance
}
