# Notes

## Open questions about the spec
- **What makes starts "evenly spaced"?** SPEC.md only says to use true step counts. Here they're even
  if all players are as far from their nearest rival, as far from their second nearest, and so on.
  Comparing the nearest alone would pass a player who is squeezed between two others. The
  verdict is about fairness only: players who are all equally close together are even, and the table
  shows how close.
- **Where is straight ahead at a pentagon?** It faces a corner, between two neighbors. Here a walk
  stops there, unless it's told to veer left or right.
- **May the lattice be twisted against the faces?** Here it can't: its lines run along their edges,
  so a size is one number.

## Rules that must always hold
1. Every cell has one address, even on a seam, and every address is one cell.
2. Exactly twelve cells have five neighbors, and all the others have six.
3. If you're my neighbor, I'm yours. We're neighbors exactly when we touch on a face.
4. A distance is the true fewest steps, and rings and paths agree with it.
5. A heading survives a seam: turning around leads back, and left and right never swap.
6. Starts are never called even while one player's rivals are closer than another's, by more than I
   allowed.
7. The map shows every cell, and two edges with the same label really join.

## Other rules
- A size is at most 960,383,883, the last whose addresses fit in 63 bits.
- Addresses go through the map's five strips from west to east. Within a strip they go down each
  line to the southwest, and then on to the next line to the southeast.
- The north pole and the northern pentagons lack `nw`. The southern ones and the south pole lack `sw`.
- A walk that starts on a heading that its pentagon lacks is refused. One whose last step lands on a
  pentagon succeeds, and without `--veer` its last line has no heading.
- Left and right are the walker's own, on the outside of the globe. Heading south, left is east.
- `locate` lists a cell's faces in order of number.
- Of equally short ways to go, a path takes the first clockwise from `ne`.
- A ring beyond the far side of the globe is empty, which isn't an error.
- Two players on the same cell are refused.
