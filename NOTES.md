# Notes

## Open questions about the spec
None.

## Rules that must always hold
1. Every cell has one address, even on a seam, and every address is one cell.
2. Exactly twelve cells have five neighbors, and all the others have six.
3. If you're my neighbor, I'm yours. We're neighbors exactly when we touch on a face.
4. A heading survives a seam: turning around leads back, and left and right never swap.
5. A cell is sea exactly when some file lists it outside a comment. How the list is split among
   files, their order and their line ends change no answer, and nor does an empty sea.
6. Nothing sets foot in the sea. A distance is the true fewest steps over land, and rings and paths
   agree with it.
7. Starts are even only if every player can reach a rival, all can reach equally many, and no
   player's rivals are closer than another's by more than the tolerance. `--nearest N` narrows only
   that last test, to each player's N nearest rivals, and shows exactly the first N columns of the
   full table, spreads included.
8. `land` counts every cell exactly once: in one player's share, or as shared, unreached or sea. No
   player gets a cell that a rival reaches as soon.
9. The map shows every cell, and two edges with the same label really join.
10. An answer that couldn't be written in full never exits as if it had been.
11. No option is silently replaced by a later one.

## Other rules
- A size is at most 960,383,883, the last whose addresses fit in 63 bits.
- The lattice is never twisted: its lines run along the faces' edges, so a size is one number.
- Within a strip of the map, addresses go down each line to the southwest, and then on to the next
  line to the southeast.
- The north pole and the northern pentagons lack `nw`. The southern ones and the south pole lack `sw`.
- From the north pole, `sw`, `se`, `e`, `ne` and `w` lead into the strips from west to east. From
  the south pole, `nw`, `ne`, `e`, `se` and `w` do.
- `cells` lists neighbors clockwise from `ne`, and leaves no gap for a pentagon's missing heading.
- A walk that starts on a heading that its pentagon lacks is refused. One whose last step lands on a
  pentagon succeeds, and without `--veer` its last line has no heading.
- A walk only stops for a sea cell that it would step into, so one whose steps end on the shore
  succeeds. A pentagon at sea stops it as any sea cell does.
- Left and right are the walker's own, on the outside of the globe. Heading south, left is east.
- A ring beyond the furthest cell that can be reached is empty, which isn't an error.
- Two players on the same cell are refused, by `starts` and by `land`.
- A tolerance, or the N of `--nearest`, is refused as out of range if it doesn't fit in 63 bits.
- A verdict writes a tolerance of 1,000 or more with commas. Counts and addresses have none.
- The limit of size 1,000 holds for `--sea` even if its file is empty, and for `land` with no sea.
- In a sea file, an address is written as on the command line, so `007` is 7. A `#` begins a comment
  even straight after an address. White space is ASCII's.
- Only the first fault in the sea files is reported, taking them in the order given: a file that
  can't be read, or a bad word with its place, as in `line 3 of a.txt`. A file goes by the name
  given. Lines count from 1 in each file, with blank lines and comments.
- A bad word of more than 40 characters is shown as its first 40 and `...`. A character is a Unicode
  code point. Bytes that aren't UTF-8 are shown, and counted, as replacement characters.
- A map with any sea has wider columns if its longest address needs the room for a `~`.
