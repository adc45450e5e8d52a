#!/bin/sh
# The proofs count the search's calls, but not the work inside each. This times the built code.
# Noise like the sample staggered radars has to take under 100 us a pulse, and give no detection.
# The other rows fail at 400 us, or at 40 ms for the hardest staggered pattern.
set -e
stet build bench/main.stet -o tmp/bench
tmp/bench | awk -F': ' '
  { print; rows += 1; limit = 400000 }
  /^staggered/ { limit = 99999; if ($2 !~ / 0 detections/) is_wrong = 1 }
  /^the hardest staggered/ { limit = 40000000 }
  $2 + 0 <= 0 || $2 + 0 > limit { is_wrong = 1 }
  END { exit (is_wrong || rows != 12) }
'
