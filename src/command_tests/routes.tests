// The commands `distance`, `path` and `ring`.
import server/scenarios { CommandResult, run_command }
import ../main { with_tool }
import ../globe { Globe }
import ../model { model_cells, model_distances, real_cells }
import ./helpers { SmallSize, bridged_equator, equator, no_route, printed, run_with_sea }

test "distances and paths cross seams" with scenarios {
  with_tool(() => {
    expect run_command("3 distance 0 91") == printed("9")
    expect run_command("3 distance 6 82") == printed("1")
    expect run_command("3 distance 5 5") == printed("0")
    expect run_command("3 path 2 23") == printed("2 e\n4 e\n20 se\n23")
    expect run_command("1 path 0 11") == printed("0 ne\n7 se\n8 se\n11")
    expect run_command("3 path 5 5") == printed("5")
  })
}

test "a distance can span the largest globe" with scenarios {
  with_tool(() => {
    expect run_command("960383883 distance 0 9223372027261576891") == printed("2881151649")
  })
}

test "a distance goes around the sea, if there's a way" with scenarios {
  with_tool(() => {
    expect run_with_sea("2 distance 3 7", bridged_equator) == printed("8")
    expect run_with_sea("2 distance 0 41", equator) == no_route(0, 41)
  })
}

test "a path goes around the sea, if there's a way" with scenarios {
  with_tool(() => {
    expect run_with_sea("2 path 3 7", bridged_equator)
      == printed("3 ne\n9 e\n17 se\n19 se\n21 se\n23 sw\n24 sw\n16 w\n7")
    expect run_with_sea("2 path 3 3", equator) == printed("3")
    expect run_with_sea("2 path 3 7", equator) == no_route(3, 7)
  })
}

test "rings grow from the center, and end at the far side" with scenarios {
  with_tool(() => {
    expect run_command("3 ring 5 0") == printed("5")
    expect run_command("3 ring 5 1") == printed("2\n3\n4\n6\n7\n8")
    expect run_command("3 ring 0 9") == printed("91")
    expect run_command("3 ring 0 {each(10, Int.max_value())}") == CommandResult {}
  })
}

test "a ring's radius can't be negative" with scenarios {
  with_tool(() => { expect run_command("3 ring 0 -1").exit_code == 2 })
}

test "a ring over land can be further out than the far side of the globe" with scenarios {
  with_tool(() => {
    expect run_with_sea("2 ring 3 5", bridged_equator) == printed("22\n23")
    expect run_with_sea("2 ring 3 8", bridged_equator) == printed("7\n8\n38\n39")
    expect run_with_sea("2 ring 3 9", bridged_equator) == printed("6")
    expect run_with_sea("2 ring 3 {each(10, 1 << 32, Int.max_value())}", bridged_equator)
      == CommandResult {}
  })
}

test "distance and ring print what the model has" (size: SmallSize, first: u8, second: u8)
    with scenarios {
  globe = Globe { size }
  model = model_cells(size)
  address_of = real_cells(globe, model).map(cell => globe.address(cell))
  (from, to) = (Int(first) % model.size, Int(second) % model.size)
  steps_away = model_distances(model, from)
  ring =
    steps_away.filter_map((i, away) => if away == steps_away[to] { address_of[i] } else { none })
  with_tool(() => {
    expect run_command("{size} distance {address_of[from]} {address_of[to]}")
      == printed("{steps_away[to]}")
    expect run_command("{size} ring {address_of[from]} {steps_away[to]}")
      == printed(ring.sorted().map(address => "{address}").join("\n"))
  })
}
