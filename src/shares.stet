// Divides the land among the players: each cell goes to whoever is nearest.
import ./globe { Cell }
import ./routes { distance }
import ./search { Mark, can_reach, is_land_address, more_steps_reach_as_far, search }
import ./world { World, max_searched_size }

pub type CellCount = Int where it >= 0

pub data Shares {
  by_player: List<CellCount>,
  shared: Int = 0,     // two or more players tie for nearest
  unreached: Int = 0,  // land that nobody can get to
  sea: Int = 0,
}

// Whether the player can get to the cell in a number of steps that no rival can.
spec fn is_first_at(world: World, homes: [Size], player: Int, address: Int) -> Bool {
  0 <= player < homes.size and any steps: Int {
    can_reach(world, homes[player], address, steps) and every rival, home in homes {
      rival == player or not can_reach(world, home, address, steps)
    }
  }
}

spec fn is_reached(world: World, homes: [Size], address: Int) -> Bool {
  any home in homes {
    any steps: Int { can_reach(world, home, address, steps) }
  }
}

spec fn is_tied(world: World, homes: [Size], address: Int) -> Bool {
  is_reached(world, homes, address)
    and every player in 0..homes.size { not is_first_at(world, homes, player, address) }
}

// Whether these are the right counts for the addresses below `end`.
spec fn Shares.counts_up_to(self, world: World, homes: [Size], end: Int) -> Bool {
  cells = range_list(0, end)
  @by_player.size == homes.size
    and (every player, share in @by_player {
      share == cells.count(address => is_first_at(world, homes, player, address))
    })
    and @shared == cells.count(address => is_tied(world, homes, address))
    and @unreached == cells.count(
      address => is_land_address(world, address) and not is_reached(world, homes, address)
    )
    and @sea == cells.count(address => not is_land_address(world, address))
}

fn addresses_of(world: World, starts: [Cell]) -> List<Size> {
  require world.globe.size <= max_searched_size, every start in starts { world.globe.has(start) }
  claim never panics
  claim result.size == starts.size
  claim every i, start in starts { result[i] == world.globe.address(start) }

  starts.map(start => Size(world.globe.address(start)))
}

pub fn divide(world: World, starts: [Cell]) -> Shares {
  require world.globe.size <= max_searched_size, starts.size <= world.globe.cell_count()
  require every start in starts { world.is_land(start) }
  claim never panics
  claim result.counts_up_to(world, addresses_of(world, starts), world.globe.cell_count())
  claim result.by_player.sum() + result.shared + result.unreached + result.sea
    == world.globe.cell_count()

  homes = addresses_of(world, starts)
  var shares = Shares { by_player: List.filled(homes.size, 0) }
  for address, mark in search(world, homes) {
    invariant shares.counts_up_to(world, homes, address)
    invariant shares.by_player.sum() + shares.shared + shares.unreached + shares.sea == address

    proof mark_names_the_owner(world, homes, address, mark)
    if world.is_sea(address) {
      shares.sea += 1
    } else if not mark.is_reached() {
      shares.unreached += 1
    } else if mark.first != mark.last {
      shares.shared += 1
    } else {
      shares.by_player[mark.first] += 1
    }
  }

  shares
}

proof fn mark_names_the_owner(world: World, homes: [Size], address: Size, mark: Mark) {
  require if mark.is_reached() { mark.is_true(world, homes, address) }
  require every i, home in homes {
    every steps: Int {
      if can_reach(world, home, address, steps) { mark.covers(i, steps) }
    }
  }

  claim mark.is_reached() == is_reached(world, homes, address)
  claim if mark.is_reached() { is_land_address(world, address) }
  claim every player in 0..homes.size {
    is_first_at(world, homes, player, address)
      == (mark.is_reached() and mark.first == player and mark.last == player)
  }

  prove every home in homes {
    every steps: Int {
      if can_reach(world, home, address, mark.steps) and mark.steps <= steps {
        can_reach(world, home, address, steps)
      }
    }
  } by {
    more_steps_reach_as_far(world, home, address, mark.steps, steps)
  }
}

pub proof fn nobody_gets_a_cell_that_a_rival_reaches_as_soon(
  world: World,
  starts: [Cell],
  player: Size,
  rival: Size,
  cell: Cell,
) {
  require world.globe.size <= max_searched_size, every start in starts { world.is_land(start) }
  require world.globe.has(cell), player < starts.size, rival < starts.size, rival != player
  require is_first_at(world, addresses_of(world, starts), player, world.globe.address(cell))
  claim distance(world, starts[player], cell) is some(own)
    and if distance(world, starts[rival], cell) is some(other) { own < other }

  (home, address) = (world.globe.address(starts[rival]), world.globe.address(cell))
  if distance(world, starts[rival], cell) is some(other) {
    prove every steps: Int {
      if other <= steps { can_reach(world, home, address, steps) }
    } by {
      more_steps_reach_as_far(world, home, address, other, steps)
    }
  }
}

// The largest share less the smallest.
pub fn Shares.spread(self) -> Int {
  require not @by_player.is_empty()
  claim never panics
  claim every a in @by_player {
    every b in @by_player { a - b <= result }
  }

  claim any a in @by_player {
    any b in @by_player { a - b == result }
  }

  largest = @by_player.max() else panic("there are players")
  smallest = @by_player.min() else panic("there are players")
  largest - smallest
}

pub fn Shares.is_even(self, tolerance: CellCount) -> Bool {
  require not @by_player.is_empty()
  claim never panics
  claim result == every a in @by_player {
    every b in @by_player { a - b <= tolerance }
  }

  @spread() <= tolerance
}
