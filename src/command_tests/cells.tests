// The commands `info`, `cells`, `neighbors`, `locate` and `address`.
import server/scenarios { run_command }
import ../main { with_tool }
import ../globe { Globe }
import ../model { model_cells, real_cells }
import ./helpers { SmallSize, printed, refused }

test "info counts the cells" with scenarios {
  with_tool(() => {
    expect run_command("3 info") == printed("""
      cells: 92
      hexagons: 80
      pentagons: 0 3 12 21 30 39 48 57 66 75 84 91
      north pole: 0
      south pole: 91
      """)
    expect run_command("1 info") == printed("""
      cells: 12
      hexagons: 0
      pentagons: 0 1 2 3 4 5 6 7 8 9 10 11
      north pole: 0
      south pole: 11
      """)
  })
}

test "the smallest globe is the twelve corners" with scenarios {
  with_tool(() => {
    expect run_command("1 cells") == printed("""
      0: 7 5 3 1 9
      1: 0 3 2 10 9
      2: 3 4 11 10 1
      3: 0 5 4 2 1
      4: 5 6 11 2 3
      5: 0 7 6 4 3
      6: 7 8 11 4 5
      7: 0 9 8 6 5
      8: 9 10 11 6 7
      9: 0 1 10 8 7
      10: 1 2 11 8 9
      11: 4 6 8 10 2
      """)
  })
}

test "neighbors go clockwise, and a pentagon lacks one heading" with scenarios {
  with_tool(() => {
    expect run_command("3 neighbors 5") == printed("ne 4\ne 7\nse 8\nsw 6\nw 3\nnw 2")
    expect run_command("3 neighbors 1") == printed("ne 0\ne 19\nse 4\nsw 2\nw 76\nnw 73")
    expect run_command("3 neighbors 0") == printed("ne 55\ne 37\nse 19\nsw 1\nw 73")
    expect run_command("4 neighbors 161") == printed("ne 64\ne 96\nse 128\nw 160\nnw 32")
  })
}

test "a cell on a seam has one address from either face" with scenarios {
  with_tool(() => {
    expect run_command("3 locate 19") == printed("""
      face 1: apex 2, west 0, east 1
      face 2: apex 2, west 1, east 0
      """)
    expect run_command("3 address 1 2 0 1") == printed("19")
    expect run_command("3 address 2 2 1 0") == printed("19")
  })
}

test "a pentagon lies on five faces, which are listed in order" with scenarios {
  with_tool(() => {
    expect run_command("4 locate 20") == printed("""
      face 6: apex 4, west 0, east 0
      face 11: apex 0, west 4, east 0
      face 15: apex 0, west 0, east 4
      face 16: apex 0, west 4, east 0
      face 20: apex 0, west 0, east 4
      """)
  })
}

test "a spot that isn't on a face is refused" with scenarios {
  weights = each("1 1 0", "2 2 -1", "9223372036854775807 9223372036854775807 5")
  with_tool(() => {
    expect run_command("3 address 1 {weights}")
      == refused("the weights must be 0 or more, and add up to 3")
    expect run_command("3 address 21 1 1 1") == refused("FACE must be 1 to 20 (see --help)")
  })
}

test "locate and address print what the model has" (size: SmallSize, pick: u8) with scenarios {
  globe = Globe { size }
  model = model_cells(size)
  position = Int(pick) % model.size
  address = globe.address(real_cells(globe, model)[position])
  with_tool(() => {
    var spots = List<Text>()
    for (face, apex, west, east) in model[position].spots {
      spots.push("face {face}: apex {apex}, west {west}, east {east}")
      expect run_command("{size} address {face} {apex} {west} {east}") == printed("{address}")
    }

    expect run_command("{size} locate {address}") == printed(spots.join("\n"))
  })
}
