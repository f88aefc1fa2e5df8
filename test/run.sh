#!/bin/sh
# Runs the built program, $PROGRAM, on the files in example/, and with real pipes and links.
set -eu

example=$(dirname "$0")/../example
cp "$example"/*.csv .

split() {
  "$PROGRAM" --prefixes prefixes.csv --places places.csv --partners partners.csv --others others.csv "$@"
}

expect_exit() {
  expected=$1
  shift
  code=0
  "$@" 2> error || code=$?
  [ "$code" = "$expected" ] || { echo "$*: expected $expected, got $code: $(cat error)"; exit 1; }
}

split records.csv --out labeled --unmatched unmatched
diff "$example/expected/labeled.csv" labeled
diff "$example/expected/unmatched.csv" unmatched

# The records can come from a pipe, and the results can go to one.
cat records.csv | split /dev/stdin | diff labeled -
split records.csv --out /dev/null --unmatched /dev/stdout | diff unmatched -

# A link doesn't hide that an output is an input.
ln -s partners.csv link
expect_exit 2 split records.csv --unmatched link
cmp "$example/partners.csv" partners.csv

# Nor does the shell, when it sends the labeled records to the file that --unmatched names.
expect_exit 2 split records.csv --unmatched both > both
diff labeled both

[ ! -c /dev/full ] || expect_exit 3 split records.csv > /dev/full
