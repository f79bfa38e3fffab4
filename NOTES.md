# Notes

## Open questions about the spec
- **What makes starts "evenly spaced"?** SPEC.md only says to use true step counts. Here they're even
  if all players are as far from their nearest rival, as far from their second nearest, and so on.
  Comparing the nearest alone would pass a player who is squeezed between two others.
- **Where is straight ahead at a pentagon?** It faces a corner, between two neighbors. Here a walk
  stops there, unless it's told to veer left or right.
- **May the lattice be twisted against the faces?** Here it can't: its lines run along their edges,
  so a size is one number.

## Rules that must always hold
1. Every cell has one address, even on a seam, and every address is one cell.
2. Exactly twelve cells have five neighbors, and all the others have six.
3. If you're my neighbor, I'm yours.
4. A distance is the true fewest steps, and rings and paths agree with it.
5. A heading survives a seam: turning around leads back, and left and right never swap.
6. Starts are never called even while one player's rivals are closer than another's, by more than I
   allowed.
7. The map shows every cell, and two edges with the same label really join.
