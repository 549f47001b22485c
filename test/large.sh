#!/bin/sh
# Checks that the answers are whole for boards that are far larger than any real one. A board belongs
# here if it's only large, and in stalls.sh if very many of its pads or nets meet each other.
. "$(dirname "$0")/helpers.sh"

# Traces the faulty board in the file `board`, and checks the report's last line.
expect_summary() {
  expect_exit 1 board
  expect_last_line "$1"
  expect_all_shown
}

# Plans the repair of `board`, and checks the plan's counts and that it shows that many steps.
expect_plan() {
  expect_exit 1 --repair board
  expect_last_line "Repair plan: $1."
  counted=$(tail -n 1 out | tr -d , | awk '{ print $3, $6 }')
  shown=$(awk '$1 == n + 1 "." { n++; count[$2]++ } END { print count["Remove"] + 0, count["Bridge"] + 0 }' out)
  [ "$shown" = "$counted" ] || fail "the plan counts cuts and bridges as $counted, but shows $shown"
}

# 300 nets, each a row of 300 pads whose lines change sides at every pad. Every tenth row has one
# line missing, and is shorted to the row above.
awk 'BEGIN {
  for (y = 0; y < 300; y++) {
    for (x = 0; x < 300; x++) {
      printf "pad P%d.%d top %d,%d 1.6\nhole %d,%d 0.8\nnet N%d P%d.%d\n", x, y, 3*x, 3*y, 3*x, 3*y, y, x, y
      if (x > 0 && !(y % 10 == 0 && x == 150))
        printf "line %s %d,%d %d,%d 0.4\n", x % 2 ? "top" : "bottom", 3*x - 3, 3*y, 3*x, 3*y
    }
    if (y % 10 == 0) printf "line top 30,%d 30,%d 0.1\n", 3*y, 3*y + 3
  }
}' > board
expect_summary '90,000 pads in 300 groups, checked against 300 nets: 30 shorts and 30 breaks.'
expect_plan '30 cuts and 30 bridges'

# 90,000 pads in 300 rows with 1,000 whiskers between them, which are written first.
awk 'BEGIN {
  for (i = 0; i < 1000; i++)
    printf "line top %d.5,%d %d.5,%d 0.1\n", 3 * (i % 293) + 1, 3 * (i % 97), 3 * (i % 293) + 1, 3 * (i % 97) + 3
  for (y = 0; y < 300; y++) {
    for (x = 0; x < 300; x++) {
      printf "pad P%d.%d top %d,%d 1.6\nnet N%d P%d.%d\n", x, y, 3*x, 3*y, y, x, y
      if (x > 0) printf "line top %d,%d %d,%d 0.4\n", 3*x - 3, 3*y, 3*x, 3*y
    }
  }
}' > board
expect_plan '1,000 cuts and 0 bridges'
[ "$(awk '/Remove/ && $NF == "(board:" $1 + 0 ")"' out | wc -l)" -eq 1000 ]

# 45,000 rotted tracks. Each has a scrap of its own, and shares another with the track beside it.
awk 'BEGIN {
  for (i = 0; i < 45000; i++) {
    x = 12 * int(i / 300); y = 3 * (i % 300)
    printf "pad A%d top %d,%d 1\npad B%d top %d,%d 1\nnet N%d A%d B%d\n", i, x, y, i, x + 9, y, i, i, i
    printf "line top %d,%d %d,%d 0.4\n", x + 2, y, x + 4, y
    if (i % 2 == 0) printf "line top %d,%d %d,%d 0.4\n", x + 6, y, x + 6, y + 3
  }
}' > board
expect_plan '0 cuts and 45,000 bridges'
[ "$(awk '/Bridge/ { step++ } /insulated/ { n[step % 2]++ } END { print n[1] + 0, n[0] }' out)" = '0 22500' ]

# One net with no copper between its pads, which lie in two patches far apart.
awk 'BEGIN {
  for (i = 0; i < 50000; i++)
    printf "pad P%d top %d,%d 1\nnet GND P%d\n", i, i % 2 * 100000 + 2 * int(i / 2 % 200), 2 * int(i / 400), i
}' > board
expect_summary '50,000 pads in 50,000 groups, checked against 1 net: 0 shorts and 49,999 breaks.'
expect_plan '0 cuts and 49,999 bridges'

# A short whose chain has 100,000 shapes.
awk 'BEGIN {
  print "pad A top 0,0 1\npad B top 100000,0 1\nnet M A\nnet N B"
  for (i = 0; i < 100000; i++) printf "line top %d,0 %d,0 0.2\n", i, i + 1
}' > board
expect_summary '2 pads in 1 group, checked against 2 nets: 1 short and 0 breaks.'
[ "$(grep '^  top line ' out | sort -u | wc -l)" -eq 100000 ]
expect_plan '1 cut and 0 bridges'

# Two planes that are pads, with no clearance around any of the 90,000 holes through them.
awk 'BEGIN {
  print "rect A top 0,0 900,900\nrect B bottom 0,0 900,900\nnet M A\nnet N B"
  for (i = 0; i < 90000; i++) printf "hole %d,%d 1\n", 3 * (i % 300), 3 * int(i / 300)
}' > board
expect_summary '2 pads in 1 group, checked against 2 nets: 90,000 shorts and 0 breaks.'
expect_plan '90,000 cuts and 0 bridges'

# A long wiring list with every net's name forgotten.
awk 'BEGIN {
  for (i = 0; i < 50000; i++) printf "net A%d B%d\npad A%d top %d,0 1\npad B%d top %d,5 1\n", i, i, i, 2*i, i, 2*i
}' > board
expect_refusal 'is named after a pad'
[ "$(grep -c 'is named after a pad' err)" -eq 50000 ]
