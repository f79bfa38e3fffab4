// These tests run the real main on a simulated machine.
import server/scenarios { CommandResult, run_command, write_file }
import ./command_tests/helpers {
  SmallSize, bridged_equator, equator, no_route, no_such_cell, printed, refused, run_with_sea,
  spaced,
}
import ./model { model_cells, model_distances, real_cell }

pub fn with_tool(scene: fn()) { scenarios.run(main, autostart: false, scene) }

test "info counts the cells" with scenarios {
  with_tool(() => {
    expect run_command("3 info") == printed("""
      cells: 92
      hexagons: 80
      pentagons: 0 3 12 21 30 39 48 57 66 75 84 91
      north pole: 0
      south pole: 91
      """)
    expect run_command("1 info") == printed("""
      cells: 12
      hexagons: 0
      pentagons: 0 1 2 3 4 5 6 7 8 9 10 11
      north pole: 0
      south pole: 11
      """)
  })
}

test "a size that's out of range is refused" with scenarios {
  with_tool(() => {
    expect run_command("{each(0, -1, 960_383_884)} info")
      == refused("SIZE must be 1 to 960383883 (see --help)")
  })
}

test "neighbors go clockwise, and a pentagon lacks one heading" with scenarios {
  with_tool(() => {
    expect run_command("3 neighbors 5") == printed("ne 4\ne 7\nse 8\nsw 6\nw 3\nnw 2")
    expect run_command("3 neighbors 1") == printed("ne 0\ne 19\nse 4\nsw 2\nw 76\nnw 73")
    expect run_command("3 neighbors 0") == printed("ne 55\ne 37\nse 19\nsw 1\nw 73")
  })
}

test "an address that's out of range is refused" with scenarios {
  question = each("neighbors", "path 5", "starts 5", "land 5")
  address = each(-1, 92)
  with_tool(() => {
    expect run_command("3 {question} {address}")
      == refused(no_such_cell("{address}", last_address: 91))
  })
}

test "the smallest globe is the twelve corners" with scenarios {
  with_tool(() => {
    expect run_command("1 cells") == printed("""
      0: 7 5 3 1 9
      1: 0 3 2 10 9
      2: 3 4 11 10 1
      3: 0 5 4 2 1
      4: 5 6 11 2 3
      5: 0 7 6 4 3
      6: 7 8 11 4 5
      7: 0 9 8 6 5
      8: 9 10 11 6 7
      9: 0 1 10 8 7
      10: 1 2 11 8 9
      11: 4 6 8 10 2
      """)
  })
}

test "a cell on a seam has one address from either face" with scenarios {
  with_tool(() => {
    expect run_command("3 locate 19") == printed("""
      face 1: apex 2, west 0, east 1
      face 2: apex 2, west 1, east 0
      """)
    expect run_command("3 address 1 2 0 1") == printed("19")
    expect run_command("3 address 2 2 1 0") == printed("19")
  })
}

test "a spot that isn't on a face is refused" with scenarios {
  weights = each("1 1 0", "2 2 -1", "9223372036854775807 9223372036854775807 5")
  with_tool(() => {
    expect run_command("3 address 1 {weights}")
      == refused("the weights must be 0 or more, and add up to 3")
    expect run_command("3 address 21 1 1 1") == refused("FACE must be 1 to 20 (see --help)")
  })
}

test "distances and paths cross seams" with scenarios {
  with_tool(() => {
    expect run_command("3 distance 0 91") == printed("9")
    expect run_command("3 distance 6 82") == printed("1")
    expect run_command("3 distance 5 5") == printed("0")
    expect run_command("3 path 2 23") == printed("2 e\n4 e\n20 se\n23")
    expect run_command("1 path 0 11") == printed("0 ne\n7 se\n8 se\n11")
    expect run_command("3 path 5 5") == printed("5")
  })
}

test "rings grow from the center, and end at the far side" with scenarios {
  with_tool(() => {
    expect run_command("3 ring 5 0") == printed("5")
    expect run_command("3 ring 5 1") == printed("2\n3\n4\n6\n7\n8")
    expect run_command("3 ring 0 9") == printed("91")
    expect run_command("3 ring 0 {each(10, Int.max_value())}") == CommandResult {}
  })
}

test "a ring's radius can't be negative" with scenarios {
  with_tool(() => { expect run_command("3 ring 0 -1").exit_code == 2 })
}

test "what the help shows in brackets is optional, unless it says how many" with scenarios {
  with_tool(() => {
    var rules = Map<Text, Text>()
    for line in run_command("--help").stdout.lines().filter(line => line.contains("[")) {
      command = line.words().first() else panic("the line isn't blank")
      fewest = [0, 1, 2, 3].first_where(count => {
        run_command("2 {command} {spaced(List.filled_by(count, cell => cell))}").exit_code != 2
      }) else panic("{command} takes no list of cells")

      if fewest == 0 { continue }

      rule = "{["one", "two", "three"][fewest - 1]} or more"
      expect line.contains(rule)
      expect run_command("2 {command} --help").stdout.contains(rule)
      rules[command] = rule
    }

    expect rules == Map.of_pairs([("starts", "two or more"), ("land", "two or more")])
  })
}

test "locate, address, distance and ring print what the model has" (
  size: SmallSize,
  first: u8,
  second: u8,
) with scenarios {
  globe = Globe { size }
  model = model_cells(size)
  address_of = model.map(cell => globe.address(real_cell(globe, cell)))
  (from, to) = (Int(first) % model.size, Int(second) % model.size)
  steps_away = model_distances(model, from)
  ring =
    steps_away.filter_map((i, away) => if away == steps_away[to] { address_of[i] } else { none })
  with_tool(() => {
    var spots = List<Text>()
    for (face, apex, west, east) in model[from].spots {
      spots.push("face {face}: apex {apex}, west {west}, east {east}")
      expect run_command("{size} address {face} {apex} {west} {east}")
        == printed("{address_of[from]}")
    }

    expect run_command("{size} locate {address_of[from]}") == printed(spots.join("\n"))
    expect run_command("{size} distance {address_of[from]} {address_of[to]}")
      == printed("{steps_away[to]}")
    expect run_command("{size} ring {address_of[from]} {steps_away[to]}")
      == printed(ring.sorted().map(address => "{address}").join("\n"))
  })
}

test "a distance goes around the sea, if there's a way" with scenarios {
  with_tool(() => {
    expect run_with_sea("2 distance 3 7", bridged_equator) == printed("8")
    expect run_with_sea("2 distance 0 41", equator) == no_route(0, 41)
  })
}

test "a path goes around the sea, if there's a way" with scenarios {
  with_tool(() => {
    expect run_with_sea("2 path 3 7", bridged_equator)
      == printed("3 ne\n9 e\n17 se\n19 se\n21 se\n23 sw\n24 sw\n16 w\n7")
    expect run_with_sea("2 path 3 3", equator) == printed("3")
    expect run_with_sea("2 path 3 7", equator) == no_route(3, 7)
  })
}

test "a ring over land can be further out than the far side of the globe" with scenarios {
  with_tool(() => {
    expect run_with_sea("2 ring 3 5", bridged_equator) == printed("22\n23")
    expect run_with_sea("2 ring 3 8", bridged_equator) == printed("7\n8\n38\n39")
    expect run_with_sea("2 ring 3 9", bridged_equator) == printed("6")
    expect run_with_sea("2 ring 3 {each(10, 1 << 32, Int.max_value())}", bridged_equator)
      == CommandResult {}
  })
}

test "no other command takes --nearest" with scenarios {
  with_tool(() => {
    for question in [
      "info", "neighbors 5", "cells", "locate 5", "address 1 1 1 1", "distance 2 23", "path 2 23",
      "ring 5 1", "walk 2 e 3", "land 0 91", "map",
    ] {
      expect run_command("3 {question} --nearest 1")
        == refused("unknown option --nearest (see --help)")
    }
  })
}

test "no option is replaced by a later one" with scenarios {
  (question, option, values) = each(
    ("starts 0 1 41", "--tolerance", ["0", "9"]),
    ("starts 0 1 41", "--nearest", ["1", "2"]),
    ("land 0 1 41", "--tolerance", ["0", "9"]),
    ("walk 1 ne 2", "--veer", ["left", "right"]),
  )
  with_tool(() => {
    expected = refused("{option} was given twice (see --help)")
    last = values[1]
    for first in [values[0], last, "abc"] {
      expect run_command("2 {question} {option} {first} {option} {last}") == expected
      expect run_with_sea("2 {question} {option}={first} --sea sea.txt {option} {last}", "4")
        == expected
    }
  })
}
