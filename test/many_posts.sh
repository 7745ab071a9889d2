#!/bin/sh
# Puts a post on every point of a large arch's back. All but the two at the edges are warned of.
set -eu
. "$(dirname "$0")/arches.sh"

large_arch > large.json
{ echo "{ \"existing_loads\": [$(posts_on_back < large.json)],"; sed 1d large.json; } > posts.json

"$PROGRAM" posts.json > out
[ "$(grep -c 'is between' out)" = 4999 ]
grep -qF 'existing load 5000 is between arch block 4999 and arch block 5000.' out
