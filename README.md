# hexglobe

hexglobe is a terminal command for the designer of a strategy game who wants a planet with no map
edges. It covers a globe with hexagons and twelve pentagons, and gives each of those cells a number,
which is its address. You tell it which cells are sea and where the players start, and it tells you
whether that layout is fair. It also answers questions about neighbors, distances and paths, and
lists the cells for your game to load.

To build it and put it on your PATH, run this in the project's folder:

    stet build -o tmp/hexglobe
    export PATH="$PWD/tmp:$PATH"

## Design a fair world

This example lays out a small world for two players. Type the lines that begin with `$`.

**1. Pick a size.** The globe is a solid with twenty triangular faces, and its size is the number of
steps along each edge of a face. Size n has 10n² + 2 cells, whose addresses run from 0 at the north
pole to 10n² + 1 at the south pole. To mark a sea or compare shares of the land, pick a size of
1,000 or less. Every command begins with the size, and here it's 2.

    $ hexglobe 2 info
    cells: 42
    hexagons: 30
    pentagons: 0 2 6 10 14 18 22 26 30 34 38 41
    north pole: 0
    south pole: 41

**2. Mark the sea.** `hexglobe 2 map` shows the globe unfolded, with each cell's address. List the
ones that you want to flood in a text file, and pass it with `--sea` to each command from here on.
This sea covers the equator, except for a bridge at cell 21.

    $ echo 4 5 12 13 20 28 29 36 37 > sea.txt
    $ hexglobe 2 map --sea sea.txt
             0*         (0)         (0)         (0)         (0)
            A B         B C         C D         D E         E A
          1    (9)    9    (17)   17   (25)   25   (33)   33   (1)
         A       B   B       C   C       D   D       E   E       A
       2*----3----10*----11---18*----19---26*----27---34*----35---(2)
        K         / \         / \         / \         / \         / K
          4~    5~   12~   13~   20~    21   28~   29~   36~   37~   (4~)
           K   /       \   /       \   /       \   /       \   /       K
             6*----7----14*----15---22*----23---30*----31---38*----39---(6)
              F         G G         H H         I I         J J         F
                8    (16)   16   (24)   24   (32)   32   (40)   40   (8)
                 F   G       G   H       H   I       I   J       J   F
                  41*         (41)        (41)        (41)        (41)

    Edges with the same letter join. North is up. A star marks a pentagon.
    Brackets mark a repeat of a cell. Read its headings from where it has none.
    A ~ marks a cell that's at sea.

**3. Check the starts.** Choose a land cell for each player. `starts` counts the steps over land
from each player to their rivals, and calls the starts even if nobody is more crowded than anybody
else. Two players who can reach each other always pass, so it says more with three or more.

    $ hexglobe 2 starts 3 22 --sea sea.txt
    steps to rivals, nearest first:
    cell 3   5
    cell 22  5
    spread   0
    even: no spread is above 0 steps

**4. Check the shares.** `land` gives each cell to the player who can get there first, and calls
the shares even if they're all the same size. A tied cell is shared, and goes to nobody. Here
the shares are uneven, since cell 22 is closer to the bridge.

    $ hexglobe 2 land 3 22 --sea sea.txt
    cell 3: 11
    cell 22: 19
    shared: 3
    unreached: 0
    sea: 9
    spread: 8
    uneven: the spread is above 0 cells

**5. Adjust until both are even.** Move a player or change the sea, and check again. Moving the
second player to cell 7 makes this world fair.

    $ hexglobe 2 starts 3 7 --sea sea.txt
    steps to rivals, nearest first:
    cell 3  8
    cell 7  8
    spread  0
    even: no spread is above 0 steps
    $ hexglobe 2 land 3 7 --sea sea.txt
    cell 3: 16
    cell 7: 16
    shared: 1
    unreached: 0
    sea: 9
    spread: 0
    even: the spread is not above 0 cells

A spread is how much the players differ. If a small one is good enough for your game, allow it with
`--tolerance`. Both commands exit with 0 for even and 1 for uneven, so a script can try many layouts.

## What's proved, and what's only tested

A proved rule holds for every input: at every size, or up to size 1,000 for the sea and the shares.
A tested one has been tried on examples or generated cases. The proofs are about working out an
answer. **Reading your question and printing the answer are only tested,** for every command.

### The starts are judged fairly
Proved:
- `starts` finds each player's true distance to every rival they can reach, nearest first, and the
  true spread of each column.
- Starts are even exactly when every player can reach a rival, all can reach equally many, and no
  spread is `-` or above the tolerance. The verdict is that no player can reach a rival exactly when
  none can.
- With even starts, nobody is more crowded than the tolerance allows. If it's 2, and one player has
  three rivals within 10 steps, then every player has at least three within 12.
- `--nearest N` judges exactly the first N spreads of the full table, so that last promise holds for
  up to N rivals. If N covers every rival, it doesn't change the verdict.

Only tested: printing the table, which includes cutting each player's row to N columns.

### The shares are counted exactly
Proved:
- A player's share counts exactly the cells that they can reach sooner than every rival.
- The counts of shared, unreached and sea cells are exact too. With the shares, they add up to the
  whole globe.
- Shares are even exactly when no two differ by more than the tolerance.

Only tested: printing the counts and the verdict.

### Distances go the shortest way over land
Proved:
- A distance is the true fewest steps over land, and is the same both ways. A cell is out of reach
  only if there's no route.
- Each step of a path is onto land, and one closer. Of equally good steps, it takes the first
  clockwise from `ne`.
- A ring has all the land cells at that distance and no others, once each and in order of address.

Only tested: joining a path's steps together, and reading the sea files. Those tests check that just
the listed cells are sea, that an empty sea changes nothing, and how a bad file is reported.

### The globe has no edges or gaps
Proved:
- Every cell has one address, and every address in range is one cell. They go in order through the
  map's five strips, from west to east, with the poles first and last.
- Two spots on the faces have the same address exactly when they're the same place, even on a seam.
  Every cell lies on a face, and `locate` finds each face that it's on, once and in order.
- The solid's twelve corners have five different neighbors, and all other cells have six.
- Two cells are neighbors exactly when they touch on a face, so being neighbors is mutual.

### Headings and the map can be followed
Proved:
- Neighbors are listed clockwise. After any step, turning around leads back, and left and right
  never swap at a seam.
- A walk keeps straight on at a hexagon, and at a pentagon it veers to the side that was asked for.
- Two edges that are given the same letter join: at each height on the map, that letter is between
  the same two cells.

Only tested: joining a walk's steps together, stopping it at the shore, which neighbor of a pole
each heading names, and drawing the map. Tests read the map back, and check its cells, edges,
letters, headings and sea.

### A failure isn't passed off as an answer
Proved:
- Working out an address, a spot, a step, a distance, a ring, the shares or a verdict never
  overflows or panics, given land cells of that globe and enough memory. That trusts some of Stet's
  library, such as its sort.
- If Stet's library reports that part of an answer couldn't be written, the exit code isn't 0 or 1.

Only tested: the other exit codes, the help, refusing bad questions and repeated options, and that
each command stops at a full disk with 101.

Checked as the program runs: the rest of its arithmetic never overflows, it only works with cells of
its own globe, and it only starts from land.

## Commands

Each is written `hexglobe SIZE COMMAND`.

| Command | It prints |
|-|-|
| `info` | the number of cells, and the addresses of the pentagons and poles |
| `neighbors CELL` | each neighbor's heading and address, clockwise |
| `cells` | every cell with its neighbors, for a game to load |
| `locate CELL` | the faces that a cell lies on, and where |
| `address FACE APEX WEST EAST` | the cell at a spot on a face |
| `distance FROM TO` | the fewest steps between two cells |
| `path FROM TO` | each cell of a shortest path, and the heading to leave it by |
| `ring CELL STEPS` | the cells that are exactly that many steps away, in order of address |
| `walk CELL HEADING STEPS` | each cell of a straight walk, and the heading to leave it by |
| `starts CELL CELL...` | how evenly those starting cells are spaced |
| `land CELL CELL...` | how much land is nearest to each of those starting cells |
| `map` | the globe unfolded. For a wide one, pipe it to `less -S` |

The exit code is 1 for an uneven verdict, no route, or a walk that was cut short, and 2 for a bad
command line or sea file. It's 101 if the answer couldn't be written, as on a full disk.
Only `--sea` may be repeated. A second `--nearest`, `--tolerance` or `--veer` is refused, even with
the same value.

### Headings and walks

The headings are `ne`, `e`, `se`, `sw`, `w` and `nw`, as the map shows them. Crossing any of the
cuts A to J changes a heading's name, though the walker doesn't turn. At a pole, ask `neighbors`,
since the map can't show all five. A pentagon lacks one heading, and has no straight ahead, so a
walk stops there unless you add `--veer left` or `--veer right`.

    $ hexglobe 2 walk 1 e 3
    1 e
    9 se
    11 se
    13 se

### Faces

Faces 1 to 5 surround the north pole, 6 to 10 lie below those, 11 to 15 point up between them,
and 16 to 20 surround the south pole, each from west to east. A spot is three weights that add up to
the size: one for the face's apex, and one for each end of its level edge.

    $ hexglobe 2 locate 9
    face 1: apex 1, west 0, east 1
    face 2: apex 1, west 1, east 0

### The sea

`distance`, `path`, `ring`, `walk`, `starts`, `land` and `map` take `--sea FILE`, any number of times.
A file lists addresses, separated by white space, so `ring`'s output will do. A `#` begins a
comment, which runs to the end of its line. LF, CR LF and CR alone each end one line, in any mix. A
cell is sea if any of the files lists it, and overlaps count once. Every other cell is land, and
steps go only from land to land. A question about a cell at sea is refused. Where the sea blocks
the way, `distance` and `path` say `no route`, and a walk stops on the shore.

### Starts

Starts are even if all players are as far from their nearest rival, as far from their second
nearest, and so on. A spread is how much they differ, and `--tolerance STEPS` allows some. Even
means fair, and not far apart: any two players who can reach each other are even, and so are three
who all touch. The table shows how close they are.

    $ hexglobe 2 starts 0 6 22 --tolerance 1
    steps to rivals, nearest first:
    cell 0   4  4
    cell 6   4  4
    cell 22  4  4
    spread   0  0
    even: no spread is above 1 step

An early war is fought next door, so `--nearest N` shows and judges only the steps to each player's
N nearest rivals. Rivals who tie fill a column each. Without it, these starts are uneven, for spreads
of 4 in the third and fourth columns.

    $ hexglobe 8 starts 143 303 427 587 641 --nearest 2
    steps to rivals, nearest first:
    cell 143  12  12
    cell 303  12  12
    cell 427  12  12
    cell 587  12  12
    cell 641  12  12
    spread     0   0
    even: no spread is above 0 steps

With a sea, `starts` shows `-` for a rival who can't be reached. A column's spread is `-` if only
some players reach that many rivals, and 0 if none do. No tolerance makes a `-` even. Nor does
`--nearest`: if it hides that column and the spreads that it shows are fine, the verdict is
`uneven: some players can reach more rivals than others`.

If nobody can reach anybody, the verdict is `uneven: no player can reach a rival`, whatever
`--tolerance` and `--nearest` are. Two pairs on two islands can still be even. For a game with an
island for each player, use `land`, which compares the islands' sizes.

### Shares

A share is the land that a player is fewer steps from than every rival. A cell is shared if two
or more tie for nearest, and unreached if nobody can get there. The spread is the largest share less
the smallest, and `--tolerance CELLS` allows some. `land` works without a sea too.

### Time and memory

With no sea, a distance needs no search, so it's instant at any size. A ring takes time in
proportion to its radius, even if it has few cells: the far pole alone takes 6 seconds at size 10
million. It's also held in memory: 18 million cells take 3 seconds and 0.8 GB.

The memory that `starts` takes grows with the square of the number of players, even with
`--nearest`: 5,000 players take 0.3 GB, and 10,000 take 1.4 GB.

`--sea` and `land` work up to size 1,000. There a search takes about a second and 120 MB. `starts`
makes one for each player, so eight take about 5 seconds. The other commands make one at most.

## Working on the code

| Where | What's there |
|-|-|
| src/main.stet | the command line, and which check and answer each command gets |
| src/questions.stet, src/sea_file.stet | checking a question, and reading the sea |
| src/answers.stet, src/flat_map.stet, src/outcome.stet | printing, and the exit codes |
| the other modules in src/ | working out the answers, with the claims that are proved |
| src/proofs/ | lemmas that only help those proofs |
| src/model.tests | a slow, plain globe that the tests compare with |
| src/command_tests/ | tests of what each command prints |
| test/run.sh | tests of the built program on the largest inputs |

The tests compare what `locate`, `address`, `distance`, `ring` and `walk` print with the model, up
to size 4 with no sea. The other commands, and these with a sea, are compared with examples.

NOTES.md has the rules that must always hold, and the finer points that this page leaves out. Before
a change lands, `stet prove --thorough` and `stet test --thorough --scripts` have to pass.
