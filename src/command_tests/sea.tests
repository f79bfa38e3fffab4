// What `--sea` does for every command that takes it.
import server/scenarios { CommandResult, run_command, write_file }
import ../main { with_tool }
import ./helpers {
  bad_word, equator, missing_file, no_route, printed, refused, run_with_sea, spaced,
}

// A question for every command that takes a sea. The equator changes each answer at size 2.
table SeaQuestion | at_size_2: Str    | at_size_4: Str {
  distance        | "2 distance 0 41" | "4 distance 5 140"
  path            | "2 path 0 41"     | "4 path 5 140"
  ring            | "2 ring 0 3"      | "4 ring 5 7"
  walk            | "2 walk 3 se 2"   | "4 walk 2 ne 9"
  starts          | "2 starts 0 2 41" | "4 starts 0 3 12"
  land            | "2 land 0 41"     | "4 land 0 3 12"
  map             | "2 map"           | "4 map"
}

test "every command floods the cells of all its sea files" with scenarios {
  with_tool(() => {
    write_file("a.txt", "4 5 12 13 20\n")
    write_file("b.txt", "21 28 29 36 37\n")
    expect run_command("2 path 0 41 --sea a.txt --sea b.txt") == no_route(0, 41)

    for question in SeaQuestion.all {
      expect run_command("{question.at_size_2} --sea a.txt --sea b.txt")
        == run_with_sea(question.at_size_2, equator)
    }
  })
}

test "an empty sea changes no answer" with scenarios {
  question = each(SeaQuestion.all).at_size_4
  with_tool(() => {
    expect run_with_sea(question, "") == run_command(question)
    expect run_with_sea(question, "\n# 5\n") == run_command(question)
  })
}

test "a question about a cell at sea is refused" with scenarios {
  with_tool(() => {
    for question in [
      "distance 4 0", "distance 0 4", "path 4 0", "path 0 4", "path 4 4", "ring 4 0",
      "starts 0 41 4", "land 0 4",
    ] {
      expect run_with_sea("2 {question}", equator) == refused("cell 4 is at sea")
    }

    expect run_with_sea("3 walk 1 ne 0", "1") == refused("cell 1 is at sea")
  })
}

test "a sea is refused above size 1,000, even if it's empty" with scenarios {
  with_tool(() => {
    expect run_with_sea("1000 walk 1 sw 1", "") == printed("1 sw\n2 sw")
    expect run_with_sea("1001 walk 1 sw 1", "") == refused("--sea only works up to size 1000")
  })
}

test "a size that's too large for a sea is refused before any file is read" with scenarios {
  with_tool(() => {
    expect run_command("1001 ring 0 1 --sea lost.txt")
      == refused("--sea only works up to size 1000")
    expect run_command("1001 land 0 1 --sea lost.txt") == refused("land only works up to size 1000")
  })
}

// A sea for a globe of size 2, spread over files and lines. It's small enough to leave some land.
type Address = Int where 0 <= it < 42
type Addresses = List<Address> where it.size <= 3

table LineEnd | text: Str {
  lf          | "\n"
  cr_lf       | "\r\n"
  cr          | "\r"
}

data SeaLine { listed: Addresses, comment: Addresses?, end: LineEnd }
type SeaLines = List<SeaLine> where it.size <= 4
type SeaFiles = List<SeaLines> where it.size <= 4

fn sea_text(lines: SeaLines) -> Text {
  var text = ""
  for line in lines {
    text.add(spaced(line.listed))
    if line.comment is some(cells) { text.add("#{spaced(cells)}") }
    if text.ends_with("\r") and line.end == :lf { text.add(" ") }  // Or they'd make one CR LF.
    text.add(line.end.text)
  }

  text
}

test "a cell is sea exactly when some file lists it outside a comment" (files: SeaFiles)
    with scenarios {
  listed = files.flat_map(lines => lines.flat_map(line => line.listed))
  sea = List.filled_by(42, address => address).filter(address => listed.has(address))
  with_tool(() => {
    var options = ""
    for i, lines in files {
      write_file("{i}.txt", sea_text(lines))
      options.add(" --sea {i}.txt")
    }

    map = run_command("2 map{options}").stdout.replace("-", " ").replace("*", " ")
    marked = map.words().filter_map(word => word.strip_suffix("~")?.to_int())
    expect marked.sorted() == sea

    // So nothing else about the files changes an answer.
    for question in SeaQuestion.all {
      expect run_command("{question.at_size_2}{options}")
        == run_with_sea(question.at_size_2, spaced(sea))
    }
  })
}

type Flaw = missing | bad_last_line
type FlawedFiles = List<(SeaLines, Flaw?)> where it.size <= 4

test "the first sea file with a flaw is the one reported" (files: FlawedFiles) with scenarios {
  with_tool(() => {
    var options = "", complaints = List<CommandResult>()
    for i, (lines, flaw) in files {
      name = "{files.size - i}.txt"  // These aren't given in order of name.
      options.add(" --sea {name}")
      match flaw {
        none => write_file(name, sea_text(lines))
        some(:missing) => complaints.push(missing_file(name))
        some(:bad_last_line) => {
          write_file(name, "{sea_text(lines)}x")
          complaints.push(bad_word("x", line: lines.size + 1, file: name))
        }
      }
    }

    result = run_command("2 map{options}")
    if complaints.first() is some(complaint) {
      expect result == complaint
    } else {
      expect result.exit_code == 0
    }
  })
}
