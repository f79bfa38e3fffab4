// The command `map`.
import server/scenarios { run_command, write_file }
import ../main { with_tool }
import ./helpers { printed, run_with_sea }

test "the map of the smallest globe" with scenarios {
  with_tool(() => {
    expect run_command("1 map") == printed("""
            0*   (0)   (0)   (0)   (0)
           A B   B C   C D   D E   E A
         1*----3*----5*----7*----9*---(1)
          K   / \\   / \\   / \\   / \\   / K
            2*----4*----6*----8*---10*---(2)
             F   G G   H H   I I   J J   F
              11*   (11)  (11)  (11)  (11)

      Edges with the same letter join. North is up. A star marks a pentagon.
      Brackets mark a repeat of a cell. Read its headings from where it has none.
      """)
  })
}

test "the map marks the sea, and its key explains the mark" with scenarios {
  with_tool(() => {
    expect run_with_sea("1 map", "1 4 11") == printed("""
            0*   (0)   (0)   (0)   (0)
           A B   B C   C D   D E   E A
        1~*----3*----5*----7*----9*---(1~)
          K   / \\   / \\   / \\   / \\   / K
            2*---4~*----6*----8*---10*---(2)
             F   G G   H H   I I   J J   F
              11~* (11~) (11~) (11~) (11~)

      Edges with the same letter join. North is up. A star marks a pentagon.
      Brackets mark a repeat of a cell. Read its headings from where it has none.
      A ~ marks a cell that's at sea.
      """)
  })
}

test "the map marks every repeat of a cell at sea, whichever file lists it" with scenarios {
  with_tool(() => {
    write_file("a.txt", "0\n")
    write_file("b.txt", "10 0\n")
    expect run_command("1 map --sea a.txt --sea b.txt") == printed("""
           0~*   (0~)  (0~)  (0~)  (0~)
           A B   B C   C D   D E   E A
         1*----3*----5*----7*----9*---(1)
          K   / \\   / \\   / \\   / \\   / K
            2*----4*----6*----8*---10~*--(2)
             F   G G   H H   I I   J J   F
              11*   (11)  (11)  (11)  (11)

      Edges with the same letter join. North is up. A star marks a pentagon.
      Brackets mark a repeat of a cell. Read its headings from where it has none.
      A ~ marks a cell that's at sea.
      """)
  })
}
