#!/bin/sh
# Runs an arch of 5,000 blocks, with every number at the top of its range.
set -eu

awk -v n=5000 '
  function arc(name, radius,  i, angle) {
    printf "\"%s\": [", name
    for (i = 0; i <= n; i++) {
      angle = atan2(0, -1) * i / n
      printf "%s[%.3f, %.3f]", i ? ", " : "", -radius * cos(angle), radius * sin(angle)
    }
    print "],"
  }
  BEGIN {
    print "{"
    arc("inner", 8800)
    arc("outer", 10000)
    printf "\"joints\": [[1, 1]"
    for (i = 2; i <= n + 1; i++) printf ", [%d, %d]", i, i
    print "],"
  }' > large.json

cat >> large.json <<'END'
"width": 1000,
"stone": { "unit_weight": 1000, "friction": 1000 },
"fill": { "level": 10000, "unit_weight": 1000 },
"proposed_loads": [
  { "kind": "spread", "name": "floor", "from": -10000, "to": 0, "pressure": 1000000 }
]}
END

"$PROGRAM" large.json --details --drawing large.svg > out
grep -qF 'which is 2.763 times the proposed loads' out
[ "$(grep -c 'hinges on its' out)" = 4 ]

# With a post on every point of the outer outline, all but the two at the edges are warned of.
{
  printf '{ "existing_loads": '
  sed -n 's/^"outer": //p' large.json |
    sed 's/\[\([-0-9.]*\), [-0-9.]*\]/{ "kind": "point", "name": "post", "x": \1, "force": 1000000 }/g'
  sed 1d large.json
} > posts.json

"$PROGRAM" posts.json > out
[ "$(grep -c 'is between' out)" = 4999 ]
grep -qF 'existing load 5000 is between arch block 4999 and arch block 5000.' out
