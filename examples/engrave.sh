#!/bin/sh
# A stand-in for an engraver that can't decide where a page break goes.
# It gives up after 30 trips, which take about a minute.
for _ in $(seq 30); do
  for bars in 12 9; do
    echo "moving the break to bar $bars" >> engrave.log
    draft=$(mktemp)
    { seq "$bars"; sleep 0.4; } > "$draft"
    { cat "$draft"; sleep 0.5; } > score.pdf
    rm "$draft"
  done
done
