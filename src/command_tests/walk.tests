// The command `walk`.
import server/scenarios { run_command }
import ../main { with_tool }
import ../globe { Cell, Globe }
import ../lattice { Heading }
import ../model { model_cell_on_left, model_cells, real_cells }
import ../steps
import ../walks { Side }
import ./helpers { SmallSize, cut_short, printed, refused, run_with_sea }

test "a walk carries its heading across seams" with scenarios {
  with_tool(() => {
    // Across a northern seam, across a southern one, and across the two ends of the map.
    expect run_command("3 walk 2 e 3") == printed("2 e\n4 e\n20 se\n23 se")
    expect run_command("3 walk 15 e 2") == printed("15 e\n17 e\n33 ne")
    expect run_command("3 walk 6 w 1") == printed("6 w\n82 w")
    expect run_command("3 walk 5 e 0") == printed("5 e")
  })
}

test "a walk stops at a pentagon, unless it may veer" with scenarios {
  with_tool(() => {
    expect run_command("3 walk 2 ne 2") == printed("2 ne\n1 ne\n0")
    expect run_command("3 walk 2 ne 3")
      == cut_short("2 ne\n1 ne\n0", "stopped at a pentagon after 2 steps (see --veer)")
    expect run_command("4 walk 2 sw 5")
      == cut_short("2 sw\n3 sw\n4", "stopped at a pentagon after 2 steps (see --veer)")

    expect run_command("3 walk 1 ne 2 --veer left") == printed("1 ne\n0 ne\n55 sw")
    expect run_command("3 walk 1 ne 2 --veer right") == printed("1 ne\n0 e\n37 sw")
    expect run_command("3 walk 2 sw 2 --veer left") == printed("2 sw\n3 se\n6 se")
    expect run_command("3 walk 2 sw 2 --veer right") == printed("2 sw\n3 sw\n82 sw")
  })
}

test "a walk can't start on the heading that its pentagon lacks" with scenarios {
  with_tool(() => {
    expect run_command("3 walk 0 nw 1") == refused("cell 0 is a pentagon, with no nw side")
  })
}

test "a walk stops rather than step into the sea" with scenarios {
  with_tool(() => {
    expect run_with_sea("2 walk 0 sw 5 --veer left", "6 7 38 39")
      == cut_short("0 sw\n1 sw\n2 se\n4 se", "stopped after 3 steps: cell 6 is at sea")

    // It may end on the shore, and a pentagon at sea is like any other sea cell.
    expect run_with_sea("3 walk 2 ne 1", "0") == printed("2 ne\n1 ne")
    expect run_with_sea("3 walk 1 ne 1", "0")
      == cut_short("1 ne", "stopped after 0 steps: cell 0 is at sea")
  })
}

type ShortWalk = Int where 0 <= it <= 30

fn heading_between(globe: Globe, from: Cell, to: Cell) -> Heading {
  steps.exits(globe, from).first_where(heading => steps.neighbor(globe, from, heading) == to)
    else panic("they are neighbors")
}

test "a walk goes where the model's does" (
  size: SmallSize,
  start: u8,
  exit: u8,
  step_count: ShortWalk,
  veer: Side?,
) with scenarios {
  globe = Globe { size }
  model = model_cells(size)
  cells = real_cells(globe, model)
  var here = Int(start) % model.size
  var next = model[here].neighbors.keys()[Int(exit) % model[here].neighbors.size]
  first_line =
    "{globe.address(cells[here])} {heading_between(globe, cells[here], cells[next]).name}"
  var expected = printed(first_line)
  for done in 1..=step_count {
    var ahead = here
    here = next
    is_pentagon = model[here].neighbors.size == 5
    if is_pentagon and veer is none {
      expected.stdout.add("{globe.address(cells[here])}\n")
      if done < step_count {
        expected.exit_code = 1
        expected.stderr =
          "hexglobe: stopped at a pentagon after {done.with_noun("step", "steps")} (see --veer)\n"
      }

      break
    }

    // Go clockwise around this cell, from the one behind.
    for _ in 0..if is_pentagon and veer == :left { 2 } else { 3 } {
      ahead = model_cell_on_left(model, ahead, here)
    }

    next = ahead
    expected.stdout.add(
      "{globe.address(cells[here])} {heading_between(globe, cells[here], cells[next]).name}\n"
    )
  }

  option = if veer is some(side) { " --veer {side.name}" } else { "" }
  with_tool(() => {
    expect run_command("{size} walk {first_line} {step_count}{option}") == expected
  })
}
