// These tests run the real main on a simulated machine.
import server/scenarios { CommandResult, run_command }

fn with_tool(scene: fn()) { scenarios.run(main, autostart: false, scene) }

fn printed(lines: Str) -> CommandResult { CommandResult { stdout: "{lines}\n" } }

fn refused(message: Str) -> CommandResult {
  CommandResult { exit_code: 2, stderr: "hexglobe: {message}\n" }
}

test "info counts the cells" with scenarios {
  with_tool(() => {
    expect run_command("3 info") == printed("""
      cells: 92
      hexagons: 80
      north pole: 0
      south pole: 91
      """)
  })
}

test "a size that's out of range is refused" with scenarios {
  with_tool(() => {
    expect run_command("{each(0, -1, 960_383_884)} info")
      == refused("SIZE must be 1 to 960383883 (see --help)")
  })
}
