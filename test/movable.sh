#!/bin/sh
# Runs arches of 50 blocks, with a movable load of each kind ranging over the whole back.
set -eu
. "$(dirname "$0")/arches.sh"

# Takes the inner and outer radii, the width, the unit weight, the friction and each load's amount.
survey() {
  semicircle "$1" "$2" 50 4
  cat <<END
"width": $3,
"stone": { "unit_weight": $4, "friction": $5 },
"fill": { "level": $2, "unit_weight": $4 },
"movable_loads": [
  { "kind": "spread", "name": "guests", "from": -$2, "to": $2, "pressure": $6 },
  { "kind": "point", "name": "bath", "from": -$2, "to": $2, "force": $6 }
]}
END
}

# An ordinary arch has 10 seconds of the processor's time.
survey 5 6 1 22 0.6 2 > ordinary.json
(ulimit -t 10; "$PROGRAM" ordinary.json > out)
[ "$(grep -c 'is worst .* where the arch STANDS' out)" = 2 ]

# With every number at the top of its range, there are 200 trillion stretches.
survey 8800 10000 1000 1000 1000 1000000 > largest.json
"$PROGRAM" largest.json --details --drawing largest.svg > out
grep -q '(guests) is worst from .* where the arch STANDS' out
grep -q '(bath) is worst at .* where the arch STANDS' out
grep -qF '2.440 times movable load 1' largest.svg
