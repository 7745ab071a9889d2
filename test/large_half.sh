#!/bin/sh
# The left half of a large arch, with a post on each of its points, is answered as its whole is.
set -eu
. "$(dirname "$0")/arches.sh"

large_arch > large.json

# Each list of points or joints is cut after the crown.
left_half() {
  awk -F '\\], ' '/^"(inner|outer|joints)"/ {
    for (i = 1; i <= 2501; i++) printf "%s]%s", $i, i < 2501 ? ", " : "],\n"
    next
  } 1' large.json
}

# Each post is reflected by its sign, except for the last, which is on the centre line.
posts=$(left_half | posts_on_back)
reflections=$(echo "$posts" | sed 's/, {[^{]*$//; s/"x": -/"x": /g')
{ echo "{ \"centre_line\": 0, \"existing_loads\": [$posts],"; left_half | sed 1d; } > half.json
{ echo "{ \"existing_loads\": [$posts, $reflections],"; sed 1d large.json; } > whole.json

"$PROGRAM" half.json --details --drawing half.svg > half.out
"$PROGRAM" whole.json --details --drawing whole.svg > whole.out

# Only the advice on each reflection differs. Post 2501 is on the centre line.
awk '$1 == "existing" && $3 > 2501 {
  sub(/Try it 1 mm to the left/, "It reflects load " ($3 - 2501) ": try that 1 mm to the right")
} 1' whole.out | cmp half.out -
cmp half.svg whole.svg
