#!/bin/sh
# Tests the output and exit codes of the built program, $PROGRAM. It runs in an empty folder.
set -eu

# Runs the program, saves what it prints in the files out and err, and checks its exit code.
run() {
  expected=$1
  shift
  code=0
  "$PROGRAM" "$@" > out 2> err || code=$?
  [ "$code" = "$expected" ] || { echo "$*: exited with $code, not $expected: $(cat err)"; exit 1; }
}

has() {
  grep -qF -- "$2" "$1" || { echo "expected '$2' in $1, but got: $(cat "$1")"; exit 1; }
}

run 0 --help
has out usage

run 2 missing.json
has err 'no such file or folder'

passage=$(dirname "$0")/../examples/passage.json
run 0 "$passage"
has out 'With the proposed 19.20 kN, the arch STANDS.'

sed 's/"force": 6/"force": 60/' "$passage" > heavy.json
run 1 heavy.json
has out 'Today, the arch STANDS.'
has out 'With the proposed 73.20 kN, the arch FALLS.'

run 0 "$passage" --details
has out 'right pier block 1'

run 0 "$passage" --drawing passage.svg
has passage.svg '>hinge<'
