#!/bin/sh
# Runs a finely drawn ship through the built program: 101 sections of 81 points, and 30 compartments.
set -e

# A Wigley hull, 100 m by 16 m, with wall sides above a draft of 5 m. Its figures are known exactly.
awk 'BEGIN {
  printf "{\"name\": \"Wigley\", \"water_density\": 1, \"sections\": ["
  for (x = 0; x <= 100; x++) {
    breadth = 8 * (1 - (x / 50 - 1) ^ 2)
    printf "%s{\"x\": %d, \"half\": [", x ? ", " : "", x
    for (i = 0; i < 80; i++) printf "[%.6f, %.6f], ", breadth * (1 - (1 - i / 79) ^ 2), 5 * i / 79
    printf "[%.6f, 10]]}", breadth
  }
  printf "], \"weights\": [{\"name\": \"all\", \"mass\": %.6f, \"x\": 50, \"z\": 5}], ", 4 / 9 * 8000
  printf "\"compartments\": ["
  for (i = 0; i < 30; i++) {
    printf "%s{\"name\": \"C%d\", \"x\": [%d, %d], \"z\": %s}", i ? ", " : "", i,
      5 + 6 * int(i / 2), 11 + 6 * int(i / 2), i % 2 ? "[2, 10]" : "[0, 2]"
  }
  print "]}"
}' > wigley.json

"$PROGRAM" wigley.json > out

# KB is 5/8 of the draft and BM is 3/35 * 16 * 16 / 5, so GM is 2.514 m.
grep -q '5.000 m aft, 5.000 m midships, 5.000 m forward' out
grep -q 'GM upright  2.51[34] m' out

# There are 30 compartments, 15 pairs across a deck, and 28 across a bulkhead.
test "$(grep -c '^  C[0-9]' out)" = 73
test "$(grep '^  C[0-9]' out | cut -c 1-12 | sort -u | wc -l)" -eq 73

# The rows of --csv hold that same table, after the heading and the intact case.
"$PROGRAM" wigley.json --csv > rows 2> err
test ! -s err
grep -q '^Wigley,Intact,5.000,5.000,0.00,0.00,2.51[34],' rows
grep '^  C[0-9]' out | awk '{ $1 = $1; print }' > table
awk -F, 'NR > 2 { print $2, $3, $4, $6, $8, $9, $10, $11 }' rows | cmp - table
