#!/bin/sh
# Runs an arch of 5,000 blocks, with every number at the top of its range.
set -eu

awk -v n=5000 '
  function arc(name, radius,  i, angle) {
    printf "\"%s\": [", name
    for (i = 0; i <= n; i++) {
      angle = atan2(0, -1) * i / n
      printf "%s[%.3f, %.3f]", i ? ", " : "", -radius * cos(angle), radius * sin(angle)
    }
    print "],"
  }
  BEGIN {
    print "{"
    arc("inner", 8800)
    arc("outer", 10000)
    printf "\"joints\": [[1, 1]"
    for (i = 2; i <= n + 1; i++) printf ", [%d, %d]", i, i
    print "],"
  }' > large.json

cat >> large.json <<'END'
"width": 1000,
"stone": { "unit_weight": 1000, "friction": 1000 },
"fill": { "level": 10000, "unit_weight": 1000 },
"proposed_loads": [
  { "kind": "spread", "name": "floor", "from": -10000, "to": 0, "pressure": 1000000 }
]}
END

"$PROGRAM" large.json --details --drawing large.svg > out
grep -qF 'which is 2.763 times the proposed loads' out
[ "$(grep -c 'hinges on its' out)" = 4 ]

# With a post on every point of the outer outline, all but the two at the edges are warned of.
{
  printf '{ "existing_loads": '
  sed -n 's/^"outer": //p' large.json |
    sed 's/\[\([-0-9.]*\), [-0-9.]*\]/{ "kind": "point", "name": "post", "x": \1, "force": 1000000 }/g'
  sed 1d large.json
} > posts.json

"$PROGRAM" posts.json > out
[ "$(grep -c 'is between' out)" = 4999 ]
grep -qF 'existing load 5000 is between arch block 4999 and arch block 5000.' out

# The left half of that arch, with a post on each of its points, is answered as the whole would be.
# Each list of points or joints is cut after the crown, and each post is reflected by its sign,
# except for the last, which is on the centre line.
left_half() {
  awk -F '\\], ' '/^"(inner|outer|joints)"/ {
    for (i = 1; i <= 2501; i++) printf "%s]%s", $i, i < 2501 ? ", " : "],\n"
    next
  } 1' large.json
}

posts=$(left_half | sed -n 's/^"outer": \[\(.*\)\],$/\1/p' |
  sed 's/\[\([-0-9.]*\), [-0-9.]*\]/{ "kind": "point", "name": "post", "x": \1, "force": 1000000 }/g')
reflections=$(echo "$posts" | sed 's/, {[^{]*$//; s/"x": -/"x": /g')
{ echo "{ \"centre_line\": 0, \"existing_loads\": [$posts],"; left_half | sed 1d; } > half.json
{ echo "{ \"existing_loads\": [$posts, $reflections],"; sed 1d large.json; } > whole.json

"$PROGRAM" half.json --details --drawing half.svg > half.out
"$PROGRAM" whole.json --details --drawing whole.svg > whole.out

# Only the advice on each reflection differs. Post 2501 is on the centre line.
awk '$1 == "existing" && $3 > 2501 {
  sub(/Try it 1 mm to the left/, "It reflects load " ($3 - 2501) ": try that 1 mm to the right")
} 1' whole.out | cmp half.out -
cmp half.svg whole.svg

# Exact weights leave room for 100,000 of the heaviest load that can be entered.
awk 'BEGIN {
  load = "{ \"kind\": \"spread\", \"name\": \"a\", \"from\": -10000, \"to\": 10000, \"pressure\": 1000000 }"
  printf "{ \"existing_loads\": [%s", load
  for (i = 1; i < 100000; i++) printf ", %s", load
  print "],"
}' > heavy.json

cat >> heavy.json <<'END'
"width": 1000,
"stone": { "unit_weight": 1000, "friction": 1000 },
"inner": [[-9000, -10000], [0, 9000], [9000, -10000]],
"outer": [[-10000, -10000], [0, 10000], [10000, -10000]],
"joints": [[1, 1], [2, 2], [3, 3]]}
END

"$PROGRAM" heavy.json > out
grep -qF 'Today, the arch STANDS.' out
