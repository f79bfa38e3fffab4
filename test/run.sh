#!/bin/sh
# Runs the built program, $PROGRAM, on the largest globe, and on the largest that may have a sea.
set -eu

expect() {
  [ "$1" = "$2" ] || { echo "expected '$2', but got '$1'"; exit 1; }
}

largest=960383883

expect "$("$PROGRAM" $largest info | head -n 1)" "cells: 9223372027261576892"
expect "$("$PROGRAM" $largest distance 0 9223372027261576891)" $((3 * largest))

# A long path has a line for each cell on it.
from=123456789012
to=876543210987
steps=$("$PROGRAM" 300000 distance $from $to)
expect "$("$PROGRAM" 300000 path $from $to | wc -l)" $((steps + 1))

# A ring around a pentagon has five sides.
expect "$("$PROGRAM" $largest ring 0 100000 | wc -l)" 500000

pentagons=$("$PROGRAM" $largest info | sed -n 's/^pentagons: //p')
expect "$("$PROGRAM" $largest starts $pentagons | tail -n 1)" "even: no spread is above 0 steps"

# Three pentagons in a row are only even for their nearest rival.
in_a_row="0 $largest $((largest * largest + largest))"
expect "$("$PROGRAM" $largest starts $in_a_row | tail -n 1)" "uneven: a spread is above 0 steps"
expect "$("$PROGRAM" $largest starts $in_a_row --nearest 1 | tail -n 1)" \
  "even: no spread is above 0 steps"

# A map has a line for each row of cells and each gap between rows, and then its legend.
expect "$("$PROGRAM" 300 map | wc -l)" $((6 * 300 + 1 + 3))
expect "$("$PROGRAM" 300 cells | awk 'NF == 6' | wc -l)" 12

# With six-digit addresses, each cell is still a word of its own, shown once without brackets.
shown=$("$PROGRAM" 150 map | tr -s ' *-' '\n' | grep -x '[0-9][0-9]*' | sort -n | cksum)
expect "$shown" "$(seq 0 225001 | cksum)"

# The last ring is the opposite pole alone.
expect "$("$PROGRAM" 100000 ring 0 300000)" 100000000001

# The largest map starts to print, though its first gap alone is 11 GB.
expect "$("$PROGRAM" $largest map | head -c 1000000 | wc -c)" 1000000

# One sea cell far from the way makes a search of ten million cells agree with the formula.
echo 10000001 > pole.txt
expect "$("$PROGRAM" 1000 path 2345678 6012345 --sea pole.txt | cksum)" \
  "$("$PROGRAM" 1000 path 2345678 6012345 | cksum)"
expect "$("$PROGRAM" 1000 ring 0 2500 --sea pole.txt | cksum)" \
  "$("$PROGRAM" 1000 ring 0 2500 | cksum)"

# A ring will do as a sea, even through a pipe. This one is the equator, with 5,000 cells.
"$PROGRAM" 1000 ring 0 1500 > equator.txt
expect "$(cat equator.txt | "$PROGRAM" 1000 distance 0 10000001 --sea /dev/stdin 2>&1)" \
  "hexglobe: no route over land from 0 to 10000001"

# It may be split among thousands of files, and a pipe.
mkdir pieces
tail -n +2 equator.txt | split -l 2 -a 4 - pieces/
pieces=$(printf ' --sea %s' pieces/*)
expect "$(head -n 1 equator.txt | "$PROGRAM" 1000 path 0 10000001 --sea /dev/stdin $pieces 2>&1)" \
  "hexglobe: no route over land from 0 to 10000001"

# Eight players, of whom four are on each side of it.
players="0 1000 2001000 4001000 10000001 1001000 3001000 5001000"
expect "$("$PROGRAM" 1000 starts $players --tolerance 2000 --sea equator.txt | tail -n 1)" \
  "even: no spread is above 2,000 steps"
counts=$("$PROGRAM" 1000 land $players --sea equator.txt | head -n 11)
expect "$(echo "$counts" | awk '{ total += $NF } END { print total }')" 10000002

# Two players north of it and three south are uneven, though each has a rival next door.
islands="0 1 10000001 2000000 4000000"
expect "$("$PROGRAM" 1000 starts $islands --nearest 1 --sea equator.txt | tail -n 1)" \
  "uneven: some players can reach more rivals than others"

# The largest sea leaves only the poles.
seq 1 10000000 > flood.txt
expect "$("$PROGRAM" 1000 land 0 10000001 --sea flood.txt | head -n 5 | paste -s -d ' ')" \
  "cell 0: 1 cell 10000001: 1 shared: 0 unreached: 0 sea: 10000000"
expect "$("$PROGRAM" 1000 map --sea flood.txt | tr -s ' *-' '\n' | grep -cx '[0-9][0-9]*~')" \
  10000000

# It's read in pieces, and its lines are counted alike wherever a piece ends.
for end in '\r' '\r\n'; do
  awk -v ORS="$end" '{ print $0 "#" } END { print "x" }' flood.txt > ends.txt
  expect "$("$PROGRAM" 1000 map --sea ends.txt 2>&1)" \
    "hexglobe: line 10000001 of ends.txt: there's no cell x: addresses run from 0 to 10000001"
done

# With commas it's one bad word, of 79 MB.
paste -s -d , flood.txt > commas.txt
shown=1,2,3,4,5,6,7,8,9,10,11,12,13,14,15,16,1...
expect "$("$PROGRAM" 1000 distance 0 10000001 --sea commas.txt 2>&1 | head -c 1000)" \
  "hexglobe: line 1 of commas.txt: there's no cell $shown: addresses run from 0 to 10000001"

# Output that can't be written is an error.
expect_loss_reported() {
  code=0
  timeout 20 "$PROGRAM" "$@" > /dev/full 2> /dev/null || code=$?
  expect "$* exits with $code" "$* exits with 101"
}

if [ -w /dev/full ]; then
  for question in info "neighbors 5" cells "locate 5" "address 1 1 1 1" "distance 2 23" \
      "path 2 23" "ring 5 1" "walk 2 e 3" "starts 0 91" "land 0 91" map; do
    expect_loss_reported 3 $question
  done

  # These would otherwise exit with 1.
  expect_loss_reported 3 starts 0 3 12
  expect_loss_reported 3 walk 2 ne 3
  expect_loss_reported 3 land 0 3 12
  expect_loss_reported 1000 walk 0 sw 2000 --veer left --sea equator.txt

  # A long answer stops at the loss. These would otherwise take from minutes to thousands of years.
  expect_loss_reported $largest cells
  expect_loss_reported $largest map
  expect_loss_reported $largest path 0 9223372027261576891
  expect_loss_reported 3 walk 5 e 9223372036854775807 --veer left
fi
