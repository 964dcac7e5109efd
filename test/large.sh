#!/bin/sh
# Draws 10,000 rooms, each with a door, a label and a route, on the largest page that the format
# allows. Every other row of rooms has thick walls. That takes about 6 GB of memory.
set -eu

awk 'BEGIN {
  print "page 65535 65535"
  print "extent 4294967295 4294967295"
  side = 42949672
  for (row = 0; row < 100; row++) {
    for (column = 0; column < 100; column++) {
      x = column * side; y = row * side
      right = x + side - (row % 2) * 100000
      printf "room r %.0f,%.0f %.0f,%.0f %.0f,%.0f %.0f,%.0f\n", x, y, right, y, right, y + side, x, y + side
      printf "door %.0f,%.0f %.0f,%.0f\n", x, y + side / 8, x, y + side * 3 / 8
      printf "label %.0f,%.0f ⠧⠕⠞⠑\n", x + side / 2, y + side / 2
    }
    printf "route r 0,%.0f %.0f,%.0f\n", y + side / 4, x + side / 2, y + side / 4
  }
  print "route corner 4294967295,0 4294967295,4294967295"

  # A room with a partition, in the last room of all.
  x += side / 8; y += side * 5 / 8; step = side / 8
  printf "room split %.0f,%.0f %.0f,%.0f", x, y, x + step, y
  printf " %.0f,%.0f %.0f,%.0f", x + step, y + step, x + step, y
  printf " %.0f,%.0f %.0f,%.0f %.0f,%.0f\n", x + 2 * step, y, x + 2 * step, y + step, x, y + step
}' > plan

# The last route runs down the page's far edge, where it clears the outer wall.
code=0
"$PROGRAM" draw plan -o page > report || code=$?
[ "$code" = 1 ]
[ "$(grep -c '^room r: ' report)" = 10000 ]
tail -n 3 report > problems
diff - problems <<'END'
line 30103: route corner clears away a wall where there's no door, near column 65534, row 1
line 30104: room split is cut apart: a finger can't get through to its part near column 65046, row 65291
2 problems
END

[ "$(wc -c < page)" = $((8 + 8192 * 65535)) ]
[ "$("$PROGRAM" emboss page | tail -c 7)" = '....##' ]

# The 10,000 rooms need four textures, which leaves one for the last room. The route's meaning has
# two of the widest words that fit, and is below the corner mark. The page has no room for that mark,
# which isn't the legend's problem.
awk 'BEGIN {
  print "corner"
  print "legend room split ⠁"
  print "legend room r ⠃"
  printf "legend route"
  for (line = 0; line < 2; line++) {
    printf " "
    for (cell = 0; cell < 21838; cell++) printf "⣿"
  }
  print ""
}' >> plan

"$PROGRAM" legend plan -o page > report
printf '1 sheet\n0 problems\n' | diff - report
[ "$(wc -c < page)" = $((8 + 8192 * 65535)) ]
[ "$("$PROGRAM" emboss page | head -n 5 | cut -c 65531- | tr '\n' ' ')" = '##### .#### ..### ...## ....# ' ]
