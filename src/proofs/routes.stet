// Why paths follow the distances over land, and why a world with no sea needs no search.
part of routes

spec fn hold_fewest_steps(world: World, center: Int, marks: [Mark]) -> Bool {
  marks.size == world.globe.cell_count() and every address, mark in marks {
    is_fewest(world, center, address, if mark.is_reached() { Int(mark.steps) } else { none })
  }
}

proof fn addresses_name_their_cells(globe: Globe) {
  claim every cell: Cell {
    if globe.has(cell) { globe.cell(globe.address(cell)) == cell }
  }
}

proof fn distances_without_sea_are_mutual(globe: Globe, center: Cell) {
  require globe.has(center)
  claim every cell: Cell {
    if globe.has(cell) {
      distances.distance(globe, center, cell) == distances.distance(globe, cell, center)
    }
  } by {
    distances.distance_is_mutual(globe, center, cell)
  }
}

proof fn touching_is_a_step(globe: Globe, from: Int, to: Int) {
  require touches(globe, from, to)
  claim globe.cell(from) is some(cell) and any heading in Heading.all {
    can_step(globe, Pose { cell, heading }) and globe.address(neighbor(globe, cell, heading)) == to
  }
}

proof fn touching_is_mutual(globe: Globe, a: Int, b: Int) {
  require touches(globe, a, b)
  claim touches(globe, b, a)

  touching_is_a_step(globe, a, b)
  if globe.cell(a) is some(cell) {
    prove every heading in Heading.all {
      if can_step(globe, Pose { cell, heading }) {
        touches(globe, globe.address(neighbor(globe, cell, heading)), a)
      }
    } by {
      turning_around_leads_back(globe, Pose { cell, heading })
      back = step(globe, Pose { cell, heading }).turned_around()
      a_step_touches(globe, back.cell, back.heading)
    }
  }
}

// `can_reach` adds steps at the end of a way, and this adds one at its start.
proof fn a_way_can_start_earlier(world: World, earlier: Int, from: Int, to: Int, length: Int) {
  require is_land_address(world, earlier), touches(world.globe, earlier, from)
  claim if can_reach(world, from, to, length) { can_reach(world, earlier, to, length + 1) }
  decreases length

  if length > 0 {
    prove every via: Int {
      if can_reach(world, from, via, length - 1) { can_reach(world, earlier, via, length) }
    } by {
      a_way_can_start_earlier(world, earlier, from, via, length - 1)
    }
  }
}

proof fn a_way_leads_back(world: World, from: Int, to: Int, length: Int) {
  require can_reach(world, from, to, length)
  claim can_reach(world, to, from, length)
  decreases length

  prove every via: Int {
    if touches(world.globe, via, to) and can_reach(world, from, via, length - 1) {
      can_reach(world, to, from, length)
    }
  } by {
    a_way_leads_back(world, from, via, length - 1)
    touching_is_mutual(world.globe, via, to)
    a_way_can_start_earlier(world, to, via, from, length - 1)
  }
}

proof fn a_route_reaches_its_end(world: World, route: [Cell], headings: [Heading]) {
  require route.size == headings.size + 1
  require every cell in route { world.is_land(cell) }
  require every i, heading in headings {
    can_step(world.globe, Pose { cell: route[i], heading })
      and neighbor(world.globe, route[i], heading) == route[i + 1]
  }

  claim can_reach(
    world,
    world.globe.address(route[0]),
    world.globe.address(route[headings.size]),
    headings.size,
  )

  last = headings.size - 1
  if last >= 0 {
    a_route_reaches_its_end(world, route[..last + 1], headings[..last])
    a_step_touches(world.globe, route[last], headings[last])
  }
}

proof fn no_way_beats_the_distance_without_sea(world: World, from: Cell, to: Cell, length: Int) {
  require world.globe.has(from), world.globe.has(to)
  require can_reach(world, world.globe.address(from), world.globe.address(to), length)
  claim distances.distance(world.globe, from, to) <= length
  decreases length

  globe = world.globe
  no_two_cells_share_an_address(globe, to)
  prove every via: Int {
    if touches(globe, via, globe.address(to))
        and can_reach(world, globe.address(from), via, length - 1) {
      distances.distance(globe, from, to) <= length
    }
  } by {
    if globe.cell(via) is some(cell) {
      no_way_beats_the_distance_without_sea(world, from, cell, length - 1)
      prove every heading in Heading.all {
        if can_step(globe, Pose { cell, heading })
            and globe.address(neighbor(globe, cell, heading)) == globe.address(to) {
          distances.distance(globe, from, to) <= length
        }
      } by {
        distances.step_adds_at_most_one(globe, from, Pose { cell, heading })
      }
    }
  }
}

proof fn a_way_exists_without_sea(world: World, from: Cell, to: Cell, length: Int) {
  require not world.has_sea(), world.globe.has(from), world.globe.has(to)
  require length == distances.distance(world.globe, to, from)
  claim can_reach(world, world.globe.address(from), world.globe.address(to), length)
  decreases length

  globe = world.globe
  if distances.heading_toward(globe, to, from) is some(heading) {
    via = neighbor(globe, to, heading)
    a_way_exists_without_sea(world, from, via, length - 1)
    a_step_touches(globe, to, heading)
    touching_is_mutual(globe, globe.address(to), globe.address(via))
  }
}

proof fn distance_without_sea_is_fewest(world: World, from: Cell, to: Cell) {
  require not world.has_sea(), world.globe.has(from), world.globe.has(to)
  claim is_fewest(
    world,
    world.globe.address(from),
    world.globe.address(to),
    distances.distance(world.globe, from, to),
  )

  globe = world.globe
  distances.distance_is_mutual(globe, from, to)
  a_way_exists_without_sea(world, from, to, distances.distance(globe, from, to))
  prove every length: Int {
    if can_reach(world, globe.address(from), globe.address(to), length) {
      distances.distance(globe, from, to) <= length
    }
  } by {
    no_way_beats_the_distance_without_sea(world, from, to, length)
  }
}

proof fn no_step_gains_more_than_one(ways: Routes, cell: Cell) {
  require ways.world.has_sea(), ways.world.globe.has(cell)
  claim every heading: Heading {
    if can_step(ways.world.globe, Pose { cell, heading })
        and ways.distance(cell) is some(left)
        and ways.distance(neighbor(ways.world.globe, cell, heading)) is some(after) {
      after >= left - 1
    }
  } by {
    globe = ways.world.globe
    next = globe.address(neighbor(globe, cell, heading))
    a_step_touches(globe, cell, heading)
    touching_is_mutual(globe, globe.address(cell), next)
    if ways.distance(neighbor(globe, cell, heading)) is some(after) {
      prove can_reach(ways.world, globe.address(ways.center), globe.address(cell), after + 1)
    }
  }
}

proof fn some_step_is_closer(ways: Routes, cell: Cell) {
  require ways.world.has_sea(), ways.world.globe.has(cell)
  claim if cell == ways.center { ways.distance(cell) == 0 }
  claim if cell != ways.center and ways.distance(cell) is some(left) {
    any heading in Heading.all {
      can_step(ways.world.globe, Pose { cell, heading })
        and ways.distance(neighbor(ways.world.globe, cell, heading)) is some(after)
        and after < left
    }
  }

  globe = ways.world.globe
  (from, to) = (globe.address(ways.center), globe.address(cell))
  no_two_cells_share_an_address(globe, ways.center)
  if ways.distance(cell) is some(left) {
    prove every via: Int {
      if touches(globe, via, to) and can_reach(ways.world, from, via, left - 1) {
        any heading in Heading.all {
          can_step(globe, Pose { cell, heading })
            and ways.distance(neighbor(globe, cell, heading)) is some(after)
            and after < left
        }
      }
    } by {
      touching_is_mutual(globe, via, to)
      touching_is_a_step(globe, to, via)
    }
  }
}
