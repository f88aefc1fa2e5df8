#!/bin/sh
# Runs the built program, $PROGRAM, on the files in example/, and with real pipes and links.
set -eu

example=$(dirname "$0")/../example
cp "$example"/*.csv .

split() {
  "$PROGRAM" --prefixes prefixes.csv --places places.csv --partners partners.csv --others others.csv "$@"
}

expect_exit() {
  expected=$1
  shift
  code=0
  "$@" 2> error || code=$?
  [ "$code" = "$expected" ] || { echo "$*: expected $expected, got $code: $(cat error)" >&2; exit 1; }
}

split records.csv --out labeled --unmatched unmatched
diff "$example/expected/labeled.csv" labeled
diff "$example/expected/unmatched.csv" unmatched
split mixed.csv --layouts layouts.csv | diff "$example/expected/mixed.csv" -

# The records can come from a pipe, and the results can go to one.
cat records.csv | split /dev/stdin | diff labeled -
split records.csv --out /dev/null --unmatched /dev/stdout | diff unmatched -

# A link doesn't hide that an output is an input.
ln -s partners.csv link
expect_exit 2 split records.csv --unmatched link
cmp "$example/partners.csv" partners.csv

# Nor does sending standard output to it.
for out in "" "--out /dev/stdout"; do
  for input in records prefixes places partners others; do
    expect_exit 2 split records.csv $out >> $input.csv
    cmp "$example/$input.csv" $input.csv
  done
done

expect_exit 2 split mixed.csv --layouts layouts.csv >> layouts.csv
cmp "$example/layouts.csv" layouts.csv

# However both outputs come to be one file, the labeled records are kept and the run fails.
for out in "" "--out /dev/stdout" "--out both"; do
  for groups in both /dev/stdout; do
    expect_exit 2 split records.csv $out --unmatched $groups > both
    diff labeled both
  done
done

# A pipe takes one after the other.
cat labeled unmatched > both
split records.csv --unmatched /dev/stdout | diff both -

[ ! -c /dev/full ] || expect_exit 3 split records.csv > /dev/full
