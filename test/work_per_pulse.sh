#!/bin/sh
# The proofs count the search's calls, but not the work inside each. This times the built code, and
# fails if a pulse takes more than ten times as long as the slowest row of README.md's table.
set -e
stet build bench/main.stet -o tmp/bench
tmp/bench | awk -F': ' '
  { print; rows += 1; if ($2 + 0 <= 0 || $2 + 0 > 400000) too_slow = 1 }
  END { exit (too_slow || rows != 5) }
'
