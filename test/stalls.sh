#!/bin/sh
# Times boards on which very many pads or nets meet each other, so that going through them pair by
# pair, or once for each net, would stall. A board that's only large belongs in large.sh.
. "$(dirname "$0")/helpers.sh"

# Each run gets 10 seconds of the processor, which other work on the machine doesn't use up.
ulimit -t 10

# Takes a pattern for the last line, and any flags, and runs the faulty board in the file `board`.
expect_faults() {
  pattern=$1
  shift
  expect_exit 1 "$@" board
  expect_last_line "$pattern"
}

# A hatched plane that shorts 2,000 nets, each of which also has a pad that's cut off.
awk 'BEGIN {
  for (i = 0; i < 500; i++) printf "line top %d,0 %d,499 0.5\nline top 0,%d 499,%d 0.5\n", i, i, i, i
  for (i = 0; i < 2000; i++)
    printf "pad A%d top %d,%d 0.4\npad B%d top %d,-5 0.4\nnet N%d A%d B%d\n", i, i % 500, 100 * int(i / 500), i, i, i, i, i
}' > board
expect_faults '4,000 pads in 2,001 groups, checked against 2,000 nets: * and 2,000 breaks.'
[ "$(sed -n 's/^Short between \(.*\) and \(.*\):$/\1 \2/p' out | tr ' ' '\n' | sort -u | wc -l)" -eq 2000 ]
expect_all_shown

# A hatched plane on the side $1, with a pad of each of 1,000 nets on it.
hatched_plane() {
  awk -v side="$1" 'BEGIN {
    for (i = 0; i < 400; i++)
      printf "line %s 0,%d 399,%d 0.3\nline %s %d,0 %d,399 0.3\n", side, i, i, side, i, i
    for (i = 0; i < 1000; i++)
      printf "pad %s%d %s %d,%d 1.6\nnet N%d %s%d\n", side, i, side, i % 40 * 10, int(i / 40) * 10, i, side, i
  }'
}

# Every net is broken between the same two planes.
{ hatched_plane top; hatched_plane bottom; } > board
expect_faults '2,000 pads in 2 groups, checked against 1,000 nets: 5,868 shorts and 1,000 breaks.'
expect_faults 'Repair plan: 130 cuts and 1,000 bridges.' --repair

# One of two combs on the top, $1 being 0 or 1, whose slanting teeth lie between the other's. Its
# back has a pad of each net.
comb() {
  awk -v k="$1" 'BEGIN {
    printf "line top 0,%d 1300,%d 0.3\n", 400 * k, 400 * k
    for (i = 0; i < 400; i++)
      printf "line top %d,%d %d,%d 0.3\n", 2 * i + 3 * k, 2 * k, 2 * i + 3 * k + 398, 2 * k + 398
    for (i = 0; i < 1000; i++) printf "pad C%d.%d top %d,%d 0.4\nnet N%d C%d.%d\n", k, i, i, 400 * k, i, k, i
  }'
}

# A pad of each net that's on its own.
lone_pads() {
  awk 'BEGIN { for (i = 0; i < 1000; i++) printf "pad L%d top %d,-5 0.4\nnet N%d L%d\n", i, i, i, i }'
}

# No two nets have all the same pieces.
{ hatched_plane top; lone_pads; hatched_plane bottom; } > board
expect_faults '3,000 pads in 1,002 groups, * and 2,000 breaks.'

# The shared pieces are on one side, with a gap between them.
{ comb 0; comb 1; } > board
expect_faults '2,000 pads in 2 groups, * and 1,000 breaks.'

# The combs are compared in vain, since a plane is nearer to both.
{ comb 0; comb 1; hatched_plane bottom; } > board
expect_faults '3,000 pads in 3 groups, * and 2,000 breaks.'

# A hole joins that plane to one comb, so the gap between the combs is every net's alternative.
echo 'hole 0,0 0.3' >> board
expect_faults '3,000 pads in 2 groups, * and 1,000 breaks.'
[ "$(grep -c '^  Or bridge them on the top' out)" -eq 1000 ]

# 40,000 nets whose bridges are all at the same place, so that only the first can be bare.
awk 'BEGIN {
  print "rect top 0,0 900,900\nrect bottom 0,0 900,900"
  for (i = 0; i < 40000; i++) {
    at = 3 * (i % 300) "," 3 * int(i / 300)
    printf "pad P%d top %s 1\npad Q%d bottom %s 1\nnet N%d P%d Q%d\n", i, at, i, at, i, i, i
  }
}' > board
expect_faults '80,000 pads in 2 groups, * and 40,000 breaks.'
[ "$(grep -c 'as it crosses a bridge of N0$' out)" -eq 39999 ]

# Diameters in the wrong unit, so that every pad overlaps every other. Each is shown just once.
awk 'BEGIN {
  for (i = 0; i < 2000; i++) printf "pad P%d top %d,%d 600\nnet N%d P%d\n", i, i % 50, i / 50, i % 2, i
}' > board
expect_faults '2,000 pads in 1 group, checked against 2 nets: 1,000 shorts and 0 breaks.'
expect_all_shown

too_many_overlaps='^coppertrace: too many pads overlap'

# 100,000 pads that each touch one other net are allowed, and one more isn't.
awk 'BEGIN {
  for (i = 0; i < 100000; i++) printf "pad P%d top %d,%d 1\nnet N%d P%d\n", i, 3 * int(i / 2), i % 2, i, i
}' > board
expect_faults '100,000 pads in 50,000 groups, *: 50,000 shorts and 0 breaks.'
printf 'pad X top 0,-1 1\nnet N1 X\n' >> board
expect_refusal "$too_many_overlaps"

# $1 pins in $2 nets, with positions in inches and sizes in thousandths.
mixed_units() {
  awk -v pins="$1" -v nets="$2" 'BEGIN {
    for (i = 0; i < pins; i++) {
      at = i % 100 / 10 "," int(i / 100) / 10
      printf "pad P%d top %s 62\npad Q%d bottom %s 62\n", i, at, i, at
      printf "hole %s 32\nnet N%d P%d\n", at, i * nets / pins, i
    }
  }'
}

for counts in '6000 1500' '60000 3' '60000 300' '60000 60000'; do
  mixed_units $counts > board
  expect_refusal "$too_many_overlaps"
  expect_refusal "$too_many_overlaps" --repair
done
