#!/bin/sh
# Runs a ship of 41 sections and 26 compartments through the built program, with eight slack tanks
# whose walls cut twisted plating.
set -e

# A Wigley hull, 100 m by 16 m, up to the end of its first weight.
awk 'BEGIN {
  printf "{\"name\": \"Wigley\", \"sections\": ["
  for (x = 0; x <= 100; x += 2.5) {
    breadth = 8 * (1 - (x / 50 - 1) ^ 2)
    printf "%s{\"x\": %s, \"half\": [", x ? ", " : "", x
    for (i = 0; i < 8; i++) printf "[%.6f, %.6f], ", breadth * (1 - (1 - i / 7) ^ 2), 5 * i / 7
    printf "[%.6f, 10]]}", breadth
  }
  print "], \"weights\": [{\"name\": \"all\", \"mass\": 2800, \"x\": 50, \"z\": 4.5}"
}' > hull

awk 'BEGIN {
  printf "], \"compartments\": ["
  for (i = 0; i < 8; i++) {
    printf "{\"name\": \"T%d\", \"x\": [%d, %d], \"y\": %s, \"z\": [0, 2.7], ", i,
      20 + 15 * int(i / 2), 35 + 15 * int(i / 2), i % 2 ? "[-9, 0]" : "[0, 9]"
    printf "\"liquid\": {\"density\": 0.85, \"fill\": 0.6}}, "
  }
  for (i = 0; i < 18; i++) {
    printf "%s{\"name\": \"C%d\", \"x\": [%d, %d], \"z\": [2.7, 10]}", i ? ", " : "", i,
      5 + 5 * i, 10 + 5 * i
  }
  print "]}"
}' | cat hull - > slack.json
"$PROGRAM" slack.json > slack

# There are 26 compartments, 10 pairs of tanks, 17 of holds, and 24 of a tank and a hold.
test "$(sed -n '/^Damage/,/^$/p' slack | grep -c '^  [TC][0-9]')" = 77

# With the same liquids as solid weights, her GM is greater by just the free surface.
sed -n '/^Tanks/,/^$/p' slack | grep '^  T[0-9]' > tanks
test "$(wc -l < tanks)" -eq 8
awk '
  { printf ", {\"name\": \"%s\", \"mass\": %s, \"x\": %s, \"y\": %s, \"z\": %s}", $1, $3, $4, $5, $6 }
  END { print "]}" }
' tanks | cat hull - > solid.json
"$PROGRAM" solid.json > solid

figure() { awk -v title="^  $1 .* m" '$0 ~ title { print $3; exit }' "$2"; }
awk -v solid="$(figure 'GM upright' solid)" -v slack="$(figure 'GM upright' slack)" \
  -v free="$(figure 'Free surface' slack)" \
  'BEGIN { exit !(free > 0.1 && (solid - free - slack) ^ 2 < 0.002 ^ 2) }'
