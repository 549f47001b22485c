#!/bin/sh
# Runs boards that could take a great deal of work through the built program, $PROGRAM.
set -eu

# Each run gets 10 seconds of the processor, which other work on the machine doesn't use up.
ulimit -t 10

# Takes a pattern for the last line, and any flags, and runs the faulty board in the file `board`.
expect_faults() {
  pattern=$1
  shift
  code=0
  "$PROGRAM" "$@" board > out || code=$?
  if [ "$code" != 1 ] || ! tail -n 1 out | grep -qx "$pattern"; then
    echo "expected 1 and '$pattern', but got $code and '$(tail -n 1 out)'"
    exit 1
  fi
}

# A hatched plane on the side $1, with a pad of each of 1,000 nets on it.
hatched_plane() {
  awk -v side="$1" 'BEGIN {
    for (i = 0; i < 400; i++)
      printf "line %s 0,%d 399,%d 0.3\nline %s %d,0 %d,399 0.3\n", side, i, i, side, i, i
    for (i = 0; i < 1000; i++)
      printf "pad %s%d %s %d,%d 1.6\nnet N%d %s%d\n", side, i, side, i % 40 * 10, int(i / 40) * 10, i, side, i
  }'
}

# Every net is broken between the same two planes.
{ hatched_plane top; hatched_plane bottom; } > board
expect_faults '2,000 pads in 2 groups, checked against 1,000 nets: 5,868 shorts and 1,000 breaks.'
expect_faults 'Repair plan: 130 cuts and 1,000 bridges.' --repair

# One of two combs on the top, $1 being 0 or 1, whose slanting teeth lie between the other's. Its
# back has a pad of each net.
comb() {
  awk -v k="$1" 'BEGIN {
    printf "line top 0,%d 1300,%d 0.3\n", 400 * k, 400 * k
    for (i = 0; i < 400; i++)
      printf "line top %d,%d %d,%d 0.3\n", 2 * i + 3 * k, 2 * k, 2 * i + 3 * k + 398, 2 * k + 398
    for (i = 0; i < 1000; i++) printf "pad C%d.%d top %d,%d 0.4\nnet N%d C%d.%d\n", k, i, i, 400 * k, i, k, i
  }'
}

# A pad of each net that's on its own.
lone_pads() {
  awk 'BEGIN { for (i = 0; i < 1000; i++) printf "pad L%d top %d,-5 0.4\nnet N%d L%d\n", i, i, i, i }'
}

# No two nets have all the same pieces.
{ hatched_plane top; lone_pads; hatched_plane bottom; } > board
expect_faults '3,000 pads in 1,002 groups, .* and 2,000 breaks.'

# The shared pieces are on one side, with a gap between them.
{ comb 0; comb 1; } > board
expect_faults '2,000 pads in 2 groups, .* and 1,000 breaks.'

# The combs are compared in vain, since a plane is nearer to both.
{ comb 0; comb 1; hatched_plane bottom; } > board
expect_faults '3,000 pads in 3 groups, .* and 2,000 breaks.'

# A hole joins that plane to one comb, so the gap between the combs is every net's alternative.
echo 'hole 0,0 0.3' >> board
expect_faults '3,000 pads in 2 groups, .* and 1,000 breaks.'
[ "$(grep -c '^  Or bridge them on the top' out)" -eq 1000 ]

# 40,000 nets whose bridges are all at the same place, so that only the first can be bare.
awk 'BEGIN {
  print "rect top 0,0 900,900\nrect bottom 0,0 900,900"
  for (i = 0; i < 40000; i++) {
    at = 3 * (i % 300) "," 3 * int(i / 300)
    printf "pad P%d top %s 1\npad Q%d bottom %s 1\nnet N%d P%d Q%d\n", i, at, i, at, i, i, i
  }
}' > board
expect_faults '80,000 pads in 2 groups, .* and 40,000 breaks.'
[ "$(grep -c 'as it crosses a bridge of N0$' out)" -eq 39999 ]

expect_too_many_overlaps() {
  code=0
  "$PROGRAM" "$@" board > out 2> err || code=$?
  if [ "$code" != 2 ] || [ -s out ] || ! grep -q '^coppertrace: too many pads overlap' err; then
    echo "expected a refusal, but got $code and '$(tail -n 1 out)$(cat err)'"
    exit 1
  fi
}

# 100,000 pads that each touch one other net are allowed, and one more isn't.
awk 'BEGIN {
  for (i = 0; i < 100000; i++) printf "pad P%d top %d,%d 1\nnet N%d P%d\n", i, 3 * int(i / 2), i % 2, i, i
}' > board
expect_faults '100,000 pads in 50,000 groups, .*: 50,000 shorts and 0 breaks.'
printf 'pad X top 0,-1 1\nnet N1 X\n' >> board
expect_too_many_overlaps

# $1 pins in $2 nets, with positions in inches and sizes in thousandths.
mixed_units() {
  awk -v pins="$1" -v nets="$2" 'BEGIN {
    for (i = 0; i < pins; i++) {
      at = i % 100 / 10 "," int(i / 100) / 10
      printf "pad P%d top %s 62\npad Q%d bottom %s 62\n", i, at, i, at
      printf "hole %s 32\nnet N%d P%d\n", at, i * nets / pins, i
    }
  }'
}

for counts in '6000 1500' '60000 3' '60000 300' '60000 60000'; do
  mixed_units $counts > board
  expect_too_many_overlaps
  expect_too_many_overlaps --repair
done
