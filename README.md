# hexglobe

Builds a round game world from hexagons and twelve pentagons, and answers questions about it.

A globe's size is the number of steps along each edge of its twenty triangular faces. Size n has
10n² + 2 cells, whose addresses run from 0 at the north pole to 10n² + 1 at the south pole.

Build it with `stet build -o tmp/hexglobe`, and put that on your PATH.

    $ hexglobe 2 map
             0*         (0)         (0)         (0)         (0)
            A B         B C         C D         D E         E A
          1    (9)    9    (17)   17   (25)   25   (33)   33   (1)
         A       B   B       C   C       D   D       E   E       A
       2*----3----10*----11---18*----19---26*----27---34*----35---(2)
        K         / \         / \         / \         / \         / K
          4     5     12    13    20    21    28    29    36    37   (4)
           K   /       \   /       \   /       \   /       \   /       K
             6*----7----14*----15---22*----23---30*----31---38*----39---(6)
              F         G G         H H         I I         J J         F
                8    (16)   16   (24)   24   (32)   32   (40)   40   (8)
                 F   G       G   H       H   I       I   J       J   F
                  41*         (41)        (41)        (41)        (41)

    Edges with the same letter join. North is up. A star marks a pentagon.
    Brackets mark a repeat of a cell. Read its headings from where it has none.

## Commands

Each is written `hexglobe SIZE COMMAND`.

| Command | It prints |
|-|-|
| `info` | the number of cells, and the addresses of the pentagons and poles |
| `neighbors CELL` | each neighbor's heading and address, clockwise |
| `cells` | every cell with its neighbors, for a game to load |
| `locate CELL` | the faces that a cell lies on, and where |
| `address FACE APEX WEST EAST` | the cell at a spot on a face |
| `distance FROM TO` | the fewest steps between two cells |
| `path FROM TO` | each cell of a shortest path, and the heading to leave it by |
| `ring CELL STEPS` | the cells that are exactly that many steps away, in order of address |
| `walk CELL HEADING STEPS` | each cell of a straight walk, and the heading to leave it by |
| `starts CELL CELL...` | how evenly those starting cells are spaced |
| `land CELL CELL...` | how much land is nearest to each of those starting cells |
| `map` | the globe unfolded. For a wide one, pipe it to `less -S` |

The exit code is 1 for an uneven verdict, no route, or a walk that was cut short, and 2 for a bad
command line or sea file. It's 101 if the answer couldn't be written, as on a full disk.
Only `--sea` may be repeated. A second `--nearest`, `--tolerance` or `--veer` is refused, even with
the same value.

**Headings** are `ne`, `e`, `se`, `sw`, `w` and `nw`, as the map shows them. Crossing any of the
cuts A to J changes a heading's name, though the walker doesn't turn. At a pole, ask `neighbors`,
since the map can't show all five. A pentagon lacks one heading, and has no straight ahead, so a
walk stops there unless you add `--veer left` or `--veer right`.

    $ hexglobe 2 walk 1 e 3
    1 e
    9 se
    11 se
    13 se

**Starts** are even if all players are as far from their nearest rival, as far from their second
nearest, and so on. A spread is how much they differ, and `--tolerance STEPS` allows some. Even
means fair, and not far apart: any two players who can reach each other are even, and so are three
who all touch. The table shows how close they are.

    $ hexglobe 2 starts 0 6 22 --tolerance 1
    steps to rivals, nearest first:
    cell 0   4  4
    cell 6   4  4
    cell 22  4  4
    spread   0  0
    even: no spread is above 1 step

An early war is fought next door, so `--nearest N` shows and judges only the steps to each player's
N nearest rivals. Rivals who tie fill a column each. Without it, these starts are uneven, for spreads
of 4 in the third and fourth columns.

    $ hexglobe 8 starts 143 303 427 587 641 --nearest 2
    steps to rivals, nearest first:
    cell 143  12  12
    cell 303  12  12
    cell 427  12  12
    cell 587  12  12
    cell 641  12  12
    spread     0   0
    even: no spread is above 0 steps

**Faces** 1 to 5 surround the north pole, 6 to 10 lie below those, 11 to 15 point up between them,
and 16 to 20 surround the south pole, each from west to east. A spot is three weights that add up to
the size: one for the face's apex, and one for each end of its level edge.

    $ hexglobe 2 locate 9
    face 1: apex 1, west 0, east 1
    face 2: apex 1, west 1, east 0

With no sea, a distance needs no search, so it's instant at any size. A ring takes time in
proportion to its radius, even if it has few cells: the far pole alone takes 6 seconds at size 10
million. It's also held in memory: 18 million cells take 3 seconds and 0.8 GB.

The memory that `starts` takes grows with the square of the number of players, even with
`--nearest`: 5,000 players take 0.3 GB, and 10,000 take 1.4 GB.

## The sea, and shares of the land

`distance`, `path`, `ring`, `walk`, `starts`, `land` and `map` take `--sea FILE`, any number of times.
A file lists addresses, separated by white space, so `ring`'s output will do. A `#` begins a
comment, which runs to the end of its line. LF, CR LF and CR alone each end one line, in any mix. A
cell is sea if any of the files lists it, and overlaps count once. Every other cell is land, and
steps go only from land to land. A question about a cell at sea is refused.

Here a designer floods most of the equator, which makes a trip of two steps into one of eight.

    $ cat sea.txt
    # the equator, but for a bridge at 21
    4 5 12 13 20
    28 29 36 37
    $ hexglobe 2 map --sea sea.txt
             0*         (0)         (0)         (0)         (0)
            A B         B C         C D         D E         E A
          1    (9)    9    (17)   17   (25)   25   (33)   33   (1)
         A       B   B       C   C       D   D       E   E       A
       2*----3----10*----11---18*----19---26*----27---34*----35---(2)
        K         / \         / \         / \         / \         / K
          4~    5~   12~   13~   20~    21   28~   29~   36~   37~   (4~)
           K   /       \   /       \   /       \   /       \   /       K
             6*----7----14*----15---22*----23---30*----31---38*----39---(6)
              F         G G         H H         I I         J J         F
                8    (16)   16   (24)   24   (32)   32   (40)   40   (8)
                 F   G       G   H       H   I       I   J       J   F
                  41*         (41)        (41)        (41)        (41)

    Edges with the same letter join. North is up. A star marks a pentagon.
    Brackets mark a repeat of a cell. Read its headings from where it has none.
    A ~ marks a cell that's at sea.
    $ hexglobe 2 distance 3 7 --sea sea.txt
    8

Then they try two players on 3 and 22. The starts are even, but 22 is closer to the bridge, and gets
more of the land.

    $ hexglobe 2 starts 3 22 --sea sea.txt
    steps to rivals, nearest first:
    cell 3   5
    cell 22  5
    spread   0
    even: no spread is above 0 steps
    $ hexglobe 2 land 3 22 --sea sea.txt
    cell 3: 11
    cell 22: 19
    shared: 3
    unreached: 0
    sea: 9
    spread: 8
    uneven: the spread is above 0 cells

Moving that player to 7 makes it fair.

    $ hexglobe 2 land 3 7 --sea sea.txt
    cell 3: 16
    cell 7: 16
    shared: 1
    unreached: 0
    sea: 9
    spread: 0
    even: the spread is not above 0 cells

**A share** is the land that a player is fewer steps from than every rival. A cell is shared if two
or more tie for nearest, and unreached if nobody can get there. The spread is the largest share less
the smallest, and `--tolerance CELLS` allows some. `land` works without a sea too.

**Where the sea blocks the way,** `distance` and `path` say `no route`, and a walk stops on the
shore. `starts` shows `-` for a rival who can't be reached. If some players can reach more rivals
than others, a spread is `-` too, and no tolerance makes that even. Nor does `--nearest`: if it
hides that column and the spreads that it shows are fine, the verdict is
`uneven: some players can reach more rivals than others`.

If nobody can reach anybody, the verdict is `uneven: no player can reach a rival`, whatever
`--tolerance` and `--nearest` are. Two pairs on two islands can still be even. For a game with an
island for each player, use `land`, which compares the islands' sizes.

`--sea` and `land` work up to size 1,000. There a search takes about a second and 120 MB. `starts`
makes one for each player, so eight take about 5 seconds. The other commands make one at most.

## What's proved, and what's tested

These are proved for every size, or up to size 1,000 for the sea and the shares:
- Every cell has one address, and every address in range is one cell. Addresses go in order
  through the map's five strips, from west to east, with the poles first and last.
- Two spots have the same address exactly when they're the same place on the solid, so a cell on a
  seam has one address from either face.
- Every cell lies on a face, and `locate` finds each face that it's on, once and in order.
- Two cells are neighbors exactly when they touch on a face.
- Exactly twelve cells have five different neighbors, and all the others have six. Those twelve are
  the solid's corners.
- Being neighbors is mutual: after any step, turning around leads back.
- Neighbors are listed clockwise, and left and right never swap at a seam.
- A walk keeps straight on at a hexagon. At every pentagon, it veers to the side that was asked for.
- A distance is the true fewest steps over land, and is the same both ways. No route is shorter, and
  a cell is out of reach only if there's no route. Each step of a path is onto land, and one closer.
  Of equally good steps, a path takes the first clockwise from `ne`.
- A ring has all the land cells at that distance and no others, once each and in order of address.
- `starts` finds each player's true distance to every rival they can reach, nearest first. A
  column's spread is the most that two players differ in it. It's `-` if only some players reach
  that many rivals, and 0 if none do.
- Starts are even exactly when no spread is `-` or above the tolerance, every player can reach a
  rival, and all can reach equally many. The verdict is that no player can reach a rival exactly
  when none can.
- With `--nearest N`, the spreads are exactly the first N of the full table, and no others are
  judged. Every player must still reach a rival, and all equally many. If N covers every rival, the
  verdict is the same as without it.
- If starts are even, nobody is more crowded than the tolerance allows. Say that it's 2, and one
  player has three rivals within 10 steps. Then every player has at least three within 12. With
  `--nearest N`, that holds for up to N rivals.
- A player's share counts exactly the cells that they can reach sooner than every rival. The counts
  of shared, unreached and sea cells are exact too, and with the shares they add up to the whole
  globe. Shares are called even exactly when no two differ by more than the tolerance.
- Two edges that are given the same letter join: at each height on the map, that letter is between
  the same two cells.
- Working out an address, a spot, a step, a distance, a ring, the shares or a verdict never
  overflows or panics, given land cells of that globe and enough memory. That trusts some of Stet's
  library, such as its sort.
- If Stet's library reports that part of an answer couldn't be written, the exit code isn't 0 or 1.

Apart from that last rule, the proofs are about working out an answer, and not about reading the
question or printing. For a walk or a path, they cover one step at a time. These are only tested:
- Reading the command line, refusing bad questions and repeated options, the help, and going from
  step to step.
- The exit code for a verdict, for no route, and for a walk that was cut short.
- Printing, which includes cutting each player's row to N columns for `--nearest`. What `locate`,
  `address`, `distance`, `ring` and `walk` print is compared with a separate, plain model up to size
  4 with no sea. The other commands, and these with a sea, are compared with examples.
- Reading the sea files. Tests draw seas that are split among files, with comments and any mix of
  line ends. They check that just the listed cells are sea, that the first bad file is the one
  reported, and how its bad word is shown.
- That an empty sea changes nothing that's printed, and that a walk stops at the shore.
- That each command notices a full disk, stops there, and exits with 101.
- Drawing the map, and so where each letter is printed. Tests read it back, and check that it shows
  every cell, that each edge is traced and each cut labeled twice, that headings point as they're
  drawn, and that just the sea has a `~`.
- Which neighbor of a pole each heading names. Only their clockwise order is proved.

Three more things are checked as the program runs: that the rest of its arithmetic never overflows,
that it only works with cells of its own globe, and that it only starts from land.
