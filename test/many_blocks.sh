#!/bin/sh
# Runs an arch of 5,000 blocks, with every number at the top of its range.
set -eu
. "$(dirname "$0")/arches.sh"

large_arch > large.json
"$PROGRAM" large.json --details --drawing large.svg > out
grep -qF 'which is 2.763 times the proposed loads' out
[ "$(grep -c 'hinges on its' out)" = 4 ]
