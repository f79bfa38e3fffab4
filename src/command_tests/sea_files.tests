// What a sea file may hold, and how a bad one is reported.
import server/scenarios { run_command, write_file }
import ../main { with_tool }
import ./helpers { bad_word, missing_file, no_route, printed, refused, run_with_sea }

test "a sea file has addresses, white space and comments" with scenarios {
  sea = concat([
    "\u{feff}4 5\t12\r\n\n  # 6 and caf",
    [0xe9],
    "\n13#7\n4\u{b}4\u{c}007\n41 # 8 # 9",
  ])
  with_tool(() => {
    at_sea = List
      .filled_by(42, address => address)
      .filter(address => run_with_sea("2 walk {address} e 0", sea).exit_code == 2)
    expect at_sea == [4, 5, 7, 12, 13, 41]
  })
}

test "a later sea file may begin with a byte-order mark too" with scenarios {
  with_tool(() => {
    write_file("a.txt", "001#2\n")
    write_file("b.txt", "\u{feff}4\u{b}9\u{c}5")
    expect run_command("2 ring 3 1 --sea a.txt --sea b.txt") == printed("2\n10")
  })
}

test "a CR alone ends a line, and so a comment" with scenarios {
  with_tool(() => {
    expect run_with_sea("2 distance 0 41", "# equator\r4 5 12 13 20 21 28 29 36 37\r")
      == no_route(0, 41)

    // These are CR, CR LF, LF, CR and CR.
    expect run_with_sea("2 distance 0 41", "\r\r\n\n\r\rx\r") == bad_word("x", line: 6)
  })
}

test "a good address in a sea file isn't cut short, however long it is" with scenarios {
  with_tool(() => {
    expect run_with_sea("2 distance 0 41", 41.zero_pad(50)) == refused("cell 41 is at sea")
  })
}

test "a cell that two sea files list counts once" with scenarios {
  with_tool(() => {
    write_file("a.txt", "4 5 12 13 20 # no line end")
    write_file("b.txt", "28 20 29 36 37\n")
    write_file("c.txt", "")
    expect run_command("2 land 3 7 --sea a.txt --sea b.txt --sea c.txt") == printed("""
      cell 3: 16
      cell 7: 16
      shared: 1
      unreached: 0
      sea: 9
      spread: 0
      even: the spread is not above 0 cells
      """)
  })
}

test "a sea file that can't be read is refused" with scenarios {
  with_tool(() => {
    expect run_command("2 walk 0 e 1 --sea lost.txt") == missing_file("lost.txt")
  })
}

test "a word that's no address is refused, with its line" with scenarios {
  word = each("42", "-1", "4,5", "4.0", "9~", "sea", "9223372036854775808")
  with_tool(() => {
    expect run_with_sea("2 walk 0 e 1", "# coast\n\n12 {word} 13\n99\n") == bad_word(word, line: 3)
  })
}

test "a sea file can't list an address that the globe lacks" with scenarios {
  with_tool(() => {
    expect run_with_sea("2 distance 0 1", "# coast\n4 5\n12 42 13\n") == bad_word("42", line: 3)
  })
}

test "a list with commas isn't repeated in full" with scenarios {
  list = List.filled_by(30, i => "{i + 1}").join(",")
  shown = "1,2,3,4,5,6,7,8,9,10,11,12,13,14,15,16,1..."
  with_tool(() => {
    expect run_with_sea("2 distance 0 41", "{list}\n") == bad_word(shown, line: 1)
  })
}

type Glyph = ascii | two_bytes | three_bytes | four_bytes | control | not_utf8

// Returns what a file holds, and how a message shows it.
fn Glyph.forms(self) -> (List<u8>, Text) {
  match self {
    :ascii => ([','], ",")
    :two_bytes => (concat(["é"]), "é")
    :three_bytes => (concat(["海"]), "海")
    :four_bytes => (concat(["🌊"]), "🌊")
    :control => ([0x1b], `\x1b`)
    :not_utf8 => ([0xff], "\u{fffd}")
  }
}

test "a bad word is shown whole up to 40 characters, and otherwise cut there" (pattern: [Glyph; 7])
    with scenarios {
  with_tool(() => {
    for length in [1, 39, 40, 41, 44, 1000] {
      word = List.filled_by(length, i => pattern[i % 7].forms())
      var shown = word.first_items(40).map(forms => forms.1).join("")
      if length > 40 { shown.add("...") }
      expect run_with_sea("2 map", concat(["4 ", word.flat_map(forms => forms.0), " 5"]))
        == bad_word(shown, line: 1)
    }
  })
}

test "a sea file is reported by the name given" with scenarios {
  name = each("./a.txt", "maps/./a.txt", "../maps/./a.txt", `maps\a.txt`, `the "é" sea`)
  with_tool(() => {
    expect run_command("2 map --sea '{name}'") == missing_file(name)
    write_file("a.txt", "x")
    expect run_command("2 map --sea ./a.txt") == bad_word("x", line: 1, file: "./a.txt")
  })
}

test "of three sea files, the first with a bad word is reported" with scenarios {
  with_tool(() => {
    write_file("a.txt", "4\n5\n")
    write_file("b.txt", "# lakes\r12 13\r\n20 x\n")
    write_file("c.txt", "y\n")
    expect run_command("2 distance 0 41 --sea a.txt --sea b.txt --sea c.txt")
      == bad_word("x", line: 3, file: "b.txt")
  })
}

test "a good sea file doesn't excuse a bad one before it" with scenarios {
  with_tool(() => {
    write_file("a.txt", "4\n5\n")
    write_file("b.txt", "# lakes\n12 13\n20 x\n")
    expect run_command("2 path 0 41 --sea lost.txt --sea a.txt") == missing_file("lost.txt")
    expect run_command("2 path 0 41 --sea b.txt --sea a.txt")
      == bad_word("x", line: 3, file: "b.txt")
  })
}
