// The command `starts`.
import server/scenarios { run_command }
import ../main { with_tool }
import ./helpers { bridged_equator, equator, printed, refused, run_with_sea, uneven }

test "starts need two players, on different cells" with scenarios {
  with_tool(() => {
    expect run_command("3 starts 5") == refused("CELLS: must list two cells or more (see --help)")
    for players in ["5 9 5", "5 5", "9 5 5", "9 5 7 5 8"] {
      expect run_command("3 starts {players}") == refused("two players start on cell 5")
    }
  })
}

test "starts are judged against the tolerance" with scenarios {
  report = """
    steps to rivals, nearest first:
    cell 0   3  6
    cell 3   3  3
    cell 12  3  6
    spread   0  3
    """
  with_tool(() => {
    expect run_command("3 starts 0 3 12") == uneven("{report}\nuneven: a spread is above 0 steps")
    expect run_command("3 starts 0 3 12 --tolerance 3")
      == printed("{report}\neven: no spread is above 3 steps")
  })
}

test "each player has their own row, in the order given" with scenarios {
  with_tool(() => {
    // These lie along one line, and each one's address is its distance from the north pole.
    expect run_command("10 starts 10 0 7 1 3 --tolerance 3") == uneven("""
      steps to rivals, nearest first:
      cell 10  3  7  9  10
      cell 0   1  3  7  10
      cell 7   3  4  6   7
      cell 1   1  2  6   9
      cell 3   2  3  4   7
      spread   2  5  5   3
      uneven: a spread is above 3 steps
      """)
  })
}

test "a player who can reach fewer rivals is uneven at any tolerance" with scenarios {
  tolerance = each(100, Int.max_value())
  with_tool(() => {
    expect run_with_sea("2 starts 2 18 41 --tolerance {tolerance}", equator) == uneven("""
      steps to rivals, nearest first:
      cell 2   4  -
      cell 18  4  -
      cell 41  -  -
      spread   -  0
      uneven: a spread is above {tolerance.with_commas()} steps
      """)
  })
}

test "a rival who can't be reached is aligned like a number" with scenarios {
  with_tool(() => {
    // The sea is the ring around the south pole.
    moat = run_command("10 ring 1001 1").stdout
    expect run_with_sea("10 starts 0 1001 10", moat) == uneven("""
      steps to rivals, nearest first:
      cell 0     10  -
      cell 1001   -  -
      cell 10    10  -
      spread      -  0
      uneven: a spread is above 0 steps
      """)
  })
}

test "starts are uneven if no player can reach a rival" with scenarios {
  tolerance = each("", "--tolerance 9", "--tolerance {Int.max_value()}")
  nearest = each("", "--nearest 1", "--nearest 5")
  with_tool(() => {
    expect run_with_sea("2 starts 0 41 {tolerance} {nearest}", equator) == uneven("""
      steps to rivals, nearest first:
      cell 0   -
      cell 41  -
      spread   0
      uneven: no player can reach a rival
      """)
  })
}

test "two pairs on two islands can be even" with scenarios {
  with_tool(() => {
    expect run_with_sea("2 starts 0 2 41 6", equator) == printed("""
      steps to rivals, nearest first:
      cell 0   2  -  -
      cell 2   2  -  -
      cell 41  2  -  -
      cell 6   2  -  -
      spread   0  0  0
      even: no spread is above 0 steps
      """)
  })
}

test "with --nearest, the steps to further rivals are neither shown nor judged" with scenarios {
  with_tool(() => {
    expect run_command("8 starts 143 303 427 587 641 --nearest 2") == printed("""
      steps to rivals, nearest first:
      cell 143  12  12
      cell 303  12  12
      cell 427  12  12
      cell 587  12  12
      cell 641  12  12
      spread     0   0
      even: no spread is above 0 steps
      """)

    expect run_command("8 starts 6 279 358 412 490 633 --nearest 2") == printed("""
      steps to rivals, nearest first:
      cell 6    10  10
      cell 279  10  10
      cell 358  10  10
      cell 412  10  10
      cell 490  10  10
      cell 633  10  10
      spread     0   0
      even: no spread is above 0 steps
      """)

    expect run_with_sea("2 starts 0 3 21 41 --nearest 1 --tolerance 1", bridged_equator)
      == printed("""
        steps to rivals, nearest first:
        cell 0   2
        cell 3   2
        cell 21  3
        cell 41  3
        spread   1
        even: no spread is above 1 step
        """)
  })
}

test "the nearest rivals are still judged against the tolerance" with scenarios {
  with_tool(() => {
    expect run_command("8 starts 143 303 427 587 641 --nearest 3 --tolerance 3") == uneven("""
      steps to rivals, nearest first:
      cell 143  12  12  15
      cell 303  12  12  12
      cell 427  12  12  15
      cell 587  12  12  12
      cell 641  12  12  16
      spread     0   0   4
      uneven: a spread is above 3 steps
      """)

    expect run_command("2 starts 0 1 9 41 --nearest 1") == uneven("""
      steps to rivals, nearest first:
      cell 0   1
      cell 1   1
      cell 9   1
      cell 41  5
      spread   4
      uneven: a spread is above 0 steps
      """)
  })
}

test "--nearest changes nothing if it covers every rival" with scenarios {
  with_tool(() => {
    expect run_command("8 starts 143 303 427 587 641 --nearest 9 --tolerance 4") == printed("""
      steps to rivals, nearest first:
      cell 143  12  12  15  16
      cell 303  12  12  12  20
      cell 427  12  12  15  16
      cell 587  12  12  12  20
      cell 641  12  12  16  16
      spread     0   0   4   4
      even: no spread is above 4 steps
      """)

    for nearest in [2, 3, Int.max_value()] {
      for question in ["2 starts 0 1 9", "2 starts 0 3 17", "2 starts 2 18 41"] {
        expect run_command("{question} --nearest {nearest}") == run_command(question)
        expect run_with_sea("{question} --nearest {nearest}", equator)
          == run_with_sea(question, equator)
      }
    }
  })
}

test "--nearest doesn't excuse a player who can reach fewer rivals" with scenarios {
  with_tool(() => {
    // Two players are north of the sea and three are south, so the `-` is in a hidden column.
    expect run_with_sea("2 starts 0 1 41 8 16 --nearest 1", equator) == uneven("""
      steps to rivals, nearest first:
      cell 0   1
      cell 1   1
      cell 41  1
      cell 8   1
      cell 16  1
      spread   0
      uneven: some players can reach more rivals than others
      """)

    sea = "6 8 10 24 26 28 42 44 46 60 62 64 78 80 82\n"
    expect run_with_sea("3 starts 0 1 91 18 36 --nearest 1", sea) == uneven("""
      steps to rivals, nearest first:
      cell 0   1
      cell 1   1
      cell 91  1
      cell 18  1
      cell 36  1
      spread   0
      uneven: some players can reach more rivals than others
      """)

    expect run_with_sea("2 starts 2 18 41 --nearest 1", equator) == uneven("""
      steps to rivals, nearest first:
      cell 2   4
      cell 18  4
      cell 41  -
      spread   -
      uneven: a spread is above 0 steps
      """)

    // With two on each side, all reach equally many.
    expect run_with_sea("2 starts 0 1 41 8 --nearest 1", equator).exit_code == 0
  })
}

test "--nearest takes a whole number, 1 or more" with scenarios {
  with_tool(() => {
    for count in ["0", "-1"] {
      expect run_command("2 starts 0 6 22 --nearest {count}")
        == refused("--nearest must be at least 1 (see --help)")
    }

    for count in ["1.5", "two", ""] {
      expect run_command("2 starts 0 6 22 --nearest={count}")
        == refused("--nearest has to be an integer (see --help)")
    }

    expect run_command("2 starts 0 6 22 --nearest 9223372036854775808")
      == refused("--nearest is out of range (see --help)")
    expect run_command("2 starts 0 6 22 --nearest")
      == refused("--nearest needs a value after it: N (see --help)")
  })
}
