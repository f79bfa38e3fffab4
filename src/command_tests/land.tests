// The command `land`.
import server/scenarios { run_command }
import ../main { with_tool }
import ./helpers { equator, printed, refused, run_with_sea, uneven }

test "land needs two players, on different cells" with scenarios {
  with_tool(() => {
    expect run_command("3 land 5") == refused("CELLS: must list two cells or more (see --help)")
    expect run_command("3 land 5 9 5") == refused("two players start on cell 5")
  })
}

test "land is refused above size 1,000, even with no sea" with scenarios {
  with_tool(() => {
    expect run_command("1001 land 5 9") == refused("land only works up to size 1000")
  })
}

test "shares are judged against the tolerance" with scenarios {
  report = """
    cell 623: 177
    cell 384: 98
    cell 354: 151
    cell 453: 148
    shared: 68
    unreached: 0
    sea: 0
    spread: 79
    """
  with_tool(() => {
    expect run_command("8 land 623 384 354 453 --tolerance 79")
      == printed("{report}\neven: the spread is not above 79 cells")
    expect run_command("8 land 623 384 354 453 --tolerance 78")
      == uneven("{report}\nuneven: the spread is above 78 cells")
  })
}

test "the tolerance for shares can't be negative" with scenarios {
  with_tool(() => {
    expect run_command("3 land 5 9 --tolerance -1").exit_code == 2
  })
}

test "starts that are even can have very different shares of the land" with scenarios {
  with_tool(() => {
    expect run_command("8 starts 449 520").exit_code == 0
    expect run_command("8 land 449 520") == uneven("""
      cell 449: 312
      cell 520: 81
      shared: 249
      unreached: 0
      sea: 0
      spread: 231
      uneven: the spread is above 0 cells
      """)
  })
}

test "land that's cut off, and the sea, are in nobody's share" with scenarios {
  with_tool(() => {
    expect run_with_sea("2 land 18 2 0 --tolerance 1", equator) == uneven("""
      cell 18: 3
      cell 2: 3
      cell 0: 5
      shared: 5
      unreached: 16
      sea: 10
      spread: 2
      uneven: the spread is above 1 cell
      """)
  })
}

test "land can be even with an island for each player" with scenarios {
  with_tool(() => {
    expect run_with_sea("2 land 0 41", equator) == printed("""
      cell 0: 16
      cell 41: 16
      shared: 0
      unreached: 0
      sea: 10
      spread: 0
      even: the spread is not above 0 cells
      """)
  })
}
