// The command line as a whole. Each command has its own tests in command_tests/.
import server/scenarios { run_command }
import ./command_tests/helpers { no_such_cell, refused, run_with_sea, spaced }

// Runs the scene on a simulated machine that has the real main.
pub fn with_tool(scene: fn()) { scenarios.run(main, autostart: false, scene) }

test "a size that's out of range is refused" with scenarios {
  with_tool(() => {
    expect run_command("{each(0, -1, 960_383_884)} info")
      == refused("SIZE must be 1 to 960383883 (see --help)")
  })
}

test "an address that's out of range is refused" with scenarios {
  question = each("neighbors", "path 5", "starts 5", "land 5")
  address = each(-1, 92)
  with_tool(() => {
    expect run_command("3 {question} {address}")
      == refused(no_such_cell("{address}", last_address: 91))
  })
}

test "what the help shows in brackets is optional, unless it says how many" with scenarios {
  with_tool(() => {
    var rules = Map<Text, Text>()
    for line in run_command("--help").stdout.lines().filter(line => line.contains("[")) {
      command = line.words().first() else panic("the line isn't blank")
      fewest = [0, 1, 2, 3].first_where(count => {
        run_command("2 {command} {spaced(List.filled_by(count, cell => cell))}").exit_code != 2
      }) else panic("{command} takes no list of cells")

      if fewest == 0 { continue }

      rule = "{["one", "two", "three"][fewest - 1]} or more"
      expect line.contains(rule)
      expect run_command("2 {command} --help").stdout.contains(rule)
      rules[command] = rule
    }

    expect rules == Map.of_pairs([("starts", "two or more"), ("land", "two or more")])
  })
}

test "no other command takes --nearest" with scenarios {
  with_tool(() => {
    for question in [
      "info", "neighbors 5", "cells", "locate 5", "address 1 1 1 1", "distance 2 23", "path 2 23",
      "ring 5 1", "walk 2 e 3", "land 0 91", "map",
    ] {
      expect run_command("3 {question} --nearest 1")
        == refused("unknown option --nearest (see --help)")
    }
  })
}

test "no option is replaced by a later one" with scenarios {
  (question, option, values) = each(
    ("starts 0 1 41", "--tolerance", ["0", "9"]),
    ("starts 0 1 41", "--nearest", ["1", "2"]),
    ("land 0 1 41", "--tolerance", ["0", "9"]),
    ("walk 1 ne 2", "--veer", ["left", "right"]),
  )
  with_tool(() => {
    expected = refused("{option} was given twice (see --help)")
    last = values[1]
    for first in [values[0], last, "abc"] {
      expect run_command("2 {question} {option} {first} {option} {last}") == expected
      expect run_with_sea("2 {question} {option}={first} --sea sea.txt {option} {last}", "4")
        == expected
    }
  })
}
