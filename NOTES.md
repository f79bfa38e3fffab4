# Notes

## Open questions about the spec
None.

## Rules that must always hold
1. Every cell has one address, even on a seam, and every address is one cell.
2. Exactly twelve cells have five neighbors, and all the others have six.
3. If you're my neighbor, I'm yours. We're neighbors exactly when we touch on a face.
4. A distance is the true fewest steps over land, and rings and paths agree with it.
5. A heading survives a seam: turning around leads back, and left and right never swap.
6. Starts are never called even while one player's rivals are closer than another's, by more than I
   allowed. With `--nearest N`, that goes for each player's N nearest rivals.
7. The map shows every cell, and two edges with the same label really join.
8. An answer that couldn't be written in full never exits as if it had been.
9. Nothing sets foot in the sea, and an empty sea changes no answer.
10. `land` counts every cell exactly once: in one player's share, or as shared, unreached or sea. No
    player gets a cell that a rival reaches as soon.
11. Starts are never even unless every player can reach a rival, and all can reach equally many.
    `--nearest` never excuses a rival who can't be reached.
12. The columns that `--nearest N` shows are exactly the first N of the full table, spreads included.
    Starts are never even while one of those spreads is above the tolerance.
13. A cell is sea exactly when some file lists it outside a comment. How the list is split among
    files, their order and their line ends change no answer.
14. No option is silently replaced by a later one.

## Other rules
- A size is at most 960,383,883, the last whose addresses fit in 63 bits.
- The lattice is never twisted: its lines run along the faces' edges, so a size is one number.
- Addresses go through the map's five strips from west to east. Within a strip they go down each
  line to the southwest, and then on to the next line to the southeast.
- The north pole and the northern pentagons lack `nw`. The southern ones and the south pole lack `sw`.
- From the north pole, `sw`, `se`, `e`, `ne` and `w` lead into the strips from west to east. From
  the south pole, `nw`, `ne`, `e`, `se` and `w` do.
- `cells` lists neighbors clockwise from `ne`, and leaves no gap for a pentagon's missing heading.
- A walk that starts on a heading that its pentagon lacks is refused. One whose last step lands on a
  pentagon succeeds, and without `--veer` its last line has no heading.
- Left and right are the walker's own, on the outside of the globe. Heading south, left is east.
- `locate` lists a cell's faces in order of number.
- Of equally short ways to go, a path takes the first clockwise from `ne`.
- A ring beyond the furthest cell that can be reached is empty, which isn't an error.
- Two players on the same cell are refused, by `starts` and by `land`.
- `--sea` is refused above size 1,000 even if its file is empty, and so is `land` with no sea.
- In a sea file, an address is written as on the command line, so `007` is 7. A `#` begins a comment
  even straight after an address. White space is ASCII's.
- Of the sea files that can't be read or have a bad word, only the first in the order given is
  reported, by the name given.
- Only the first bad word of that file is named, with its place, as in `line 3 of a.txt`. Lines count
  from 1 in each file, with blank lines and comments.
- A bad word of more than 40 characters is shown as its first 40 and `...`. A character is a Unicode
  code point. Bytes that aren't UTF-8 are shown, and counted, as replacement characters.
- A walk only stops for a sea cell that it would step into, so one whose steps end on the shore
  succeeds. A pentagon at sea stops it as any sea cell does.
- Players who each reach equally many rivals can be even, though they're on different islands, so
  long as that's one rival or more.
- If every spread that `--nearest` shows is within the tolerance, but the players' reach is unequal,
  the verdict is `uneven: some players can reach more rivals than others`.
- Like a tolerance, the N of `--nearest` is refused as out of range if it doesn't fit in 63 bits.
- A verdict writes a tolerance of 1,000 or more with commas. Counts and addresses have none.
- A map with any sea has wider columns if its longest address needs the room for a `~`.
