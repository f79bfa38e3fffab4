# Notes

## Open questions about the spec
- **What makes starts "evenly spaced"?** SPEC.md only says to use true step counts. Here they're even
  if all players are as far from their nearest rival, as far from their second nearest, and so on.
  Comparing the nearest alone would pass a player who is squeezed between two others. The
  verdict is about fairness only, so `100 starts 0 1 20001` is even, though those three cells touch
  on a globe of 100,002. Should players who are bunched together fail too? That needs a least
  distance, which could be an option.
- **Where is straight ahead at a pentagon?** It faces a corner, between two neighbors. Here a walk
  stops there, unless it's told to veer left or right.
- **May the lattice be twisted against the faces?** Here it can't: its lines run along their edges,
  so a size is one number.
- **Are rings needed on globes of size 10 million and up?** Here they're allowed, but costly. A ring
  of 100 million cells takes 2.7 GB, so one of billions won't fit, and the largest globe's last ring
  takes minutes to find its one cell. If they're needed, rings have to be printed as they're found,
  and skip the stretches that are empty. If not, the largest size could be lower.

## Rules that must always hold
1. Every cell has one address, even on a seam, and every address is one cell.
2. Exactly twelve cells have five neighbors, and all the others have six.
3. If you're my neighbor, I'm yours. We're neighbors exactly when we touch on a face.
4. A distance is the true fewest steps, and rings and paths agree with it.
5. A heading survives a seam: turning around leads back, and left and right never swap.
6. Starts are never called even while one player's rivals are closer than another's, by more than I
   allowed.
7. The map shows every cell, and two edges with the same label really join.
8. An answer that couldn't be written in full never exits as if it had been.

## Other rules
- A size is at most 960,383,883, the last whose addresses fit in 63 bits.
- Addresses go through the map's five strips from west to east. Within a strip they go down each
  line to the southwest, and then on to the next line to the southeast.
- The north pole and the northern pentagons lack `nw`. The southern ones and the south pole lack `sw`.
- From the north pole, `sw`, `se`, `e`, `ne` and `w` lead into the strips from west to east. From
  the south pole, `nw`, `ne`, `e`, `se` and `w` do.
- `cells` lists neighbors clockwise from `ne`, and leaves no gap for a pentagon's missing heading.
- A walk that starts on a heading that its pentagon lacks is refused. One whose last step lands on a
  pentagon succeeds, and without `--veer` its last line has no heading.
- Left and right are the walker's own, on the outside of the globe. Heading south, left is east.
- `locate` lists a cell's faces in order of number.
- Of equally short ways to go, a path takes the first clockwise from `ne`.
- A ring beyond the far side of the globe is empty, which isn't an error.
- Two players on the same cell are refused.
