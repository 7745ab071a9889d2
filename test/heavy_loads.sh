#!/bin/sh
# Exact weights leave room for 100,000 of the heaviest load that can be entered.
set -eu

awk 'BEGIN {
  load = "{ \"kind\": \"spread\", \"name\": \"a\", \"from\": -10000, \"to\": 10000, \"pressure\": 1000000 }"
  printf "{ \"existing_loads\": [%s", load
  for (i = 1; i < 100000; i++) printf ", %s", load
  print "],"
}' > heavy.json

cat >> heavy.json <<'END'
"width": 1000,
"stone": { "unit_weight": 1000, "friction": 1000 },
"inner": [[-9000, -10000], [0, 9000], [9000, -10000]],
"outer": [[-10000, -10000], [0, 10000], [10000, -10000]],
"joints": [[1, 1], [2, 2], [3, 3]]}
END

"$PROGRAM" heavy.json > out
grep -qF 'Today, the arch STANDS.' out
