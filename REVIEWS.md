# Reviews

## 2027-01-09, at 3e5fcbe
**No bug found.**

### What I tried
- Compared `distance`, `path`, `ring`, `walk`, `starts`, `land` and the map's cells with a separate
  model of the solid, on 2,082 random worlds of sizes 1 to 10, from dry to four fifths flooded. That
  took in ties, islands, veering, and `--nearest` from 1 to 2⁶³ − 1, with and without a tolerance.
- Checked the commands against each other at corners and seams, at four sizes up to the largest.
- Gave it bad, signed, padded, huge, missing and repeated numbers and options.
- Gave it sea files with a byte-order mark, each kind of line end, bytes that aren't UTF-8, and ten
  million cells on one line. Also one through a link, a slow named pipe, and its own output.
- Sent answers to a full disk, a closed output and a file size limit. Each exited with 101.
- Timed size 1,000, with up to 10,000 players for `starts` and 100,000 for `land`.

### For the owner to decide
None of these breaks a written rule, but each could hurt a user. The likeliest to is first.

1. **Should a second `--sea` be refused, or added to the first?** Today the first file is dropped
   without a word, even if it doesn't exist. With `4 5 12 13 20` in a.txt and `21 28 29 36 37` in
   b.txt, `hexglobe 2 path 0 41 --sea a.txt --sea b.txt` exits 0 with a path through cell 20. With
   both lists in one file, there's no route. Many commands let the last option win, but a designer
   who keeps oceans and lakes apart gets wrong answers, and neither README.md nor NOTES.md warns of
   it. Likewise, `--nearest abc --nearest 2` is taken as 2.
2. **Should `starts --sea` be quick for many players?** README.md says that it makes one search for
   each, and `--nearest` saves none of that. With just `5000000` in sea.txt,
   `hexglobe 1000 starts $(seq 0 50001 9999999) --sea sea.txt --nearest 2` took 94 seconds for its
   200 players. `land` took under a second for the same players and sea. Eight players took 6
   seconds, which is what the sea's ticket asked for.
3. **Should a sea file whose lines end with CR alone be read, or refused?** NOTES.md allows only LF
   and CR LF, but such a file is taken, and its first comment hides all the rest. After
   `printf '# equator\r4 5 12 13 20 21 28 29 36 37\r' > sea.txt`,
   `hexglobe 2 distance 0 41 --sea sea.txt` prints 6 and exits 0, as if there were no sea. Without
   the comment, it says `no route`.

The open question in NOTES.md, on `--nearest` and rivals who can't be reached, is still the owner's.
The program does as that note says.

## 2027-01-09, at e84351f
**No bug found.** This review looked where the one above didn't.

### What I tried
- Read the map back at 14 sizes from 1 to 101, on both sides of each change in its column width,
  with and without a sea. Its labels, folds and headings matched a separate model of the solid, as
  did `cells`, `locate` and `address`. Wholly flooded maps of sizes 316, 317 and 1,000 kept their
  cells apart.
- Compared `distance`, `path`, `ring`, `starts` and `land` with that model on 294 worlds of sizes 11
  to 64. They had mazes, flooded seams, land on the seams alone, and flooded pentagons. Each verdict
  was tried with a tolerance at the spread, and one below it.
- Checked 500 distances on globes up to nearly the largest, by scaling, turning and mirroring known
  answers. Followed a winding path of 994,507 steps at size 1,000, which took under a second.
- Checked the poles' headings against NOTES.md, and ran every example in README.md.
- Gave it odd names for the sea file, options out of place, UTF-16, and other commands' output as a
  sea. A file that was replaced while being read gave the old file's answer, and one that was emptied
  was refused.
- Used non-blocking pipes for the sea and the answer, and sent signals mid-run. No answer that was
  cut short exited with 0 or 1.

### For the owner to decide
None of these breaks a written rule. The likeliest to hurt a user is first, and the questions above
still stand.

1. **Should starts be even when nobody can reach anybody?** With `1 2 3 4 5 6 7 8 9 10` in sea.txt,
   `hexglobe 1 starts 0 11 --sea sea.txt` shows `-` for both players, says `even`, and exits 0.
   NOTES.md says so, and it follows from the sea's ticket. But a script that tries layouts until one
   exits 0 can settle on a world where no armies ever meet, and README.md doesn't warn of it.
2. **Should a long bad word in a sea file be cut short in the message?** A list with commas is one
   word, and all of it is printed. After `seq -s, 1 10000000 > sea.txt`,
   `hexglobe 1000 distance 0 10000001 --sea sea.txt` rightly exits 2, but writes a line of 79 MB to
   standard error.
3. **Should `--nearest` save memory for very many players?** With no sea,
   `hexglobe 1000 starts $(seq 0 500 9999999) --nearest 1` took 21 seconds and 5 GB to print one
   column for 20,000 players. For 5,000 it took about a second and 0.3 GB, so it grows with the
   square of their number. README.md gives no such cost, though few games have that many players.
