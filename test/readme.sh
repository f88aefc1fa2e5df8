#!/bin/sh
# Runs the commands in README.md's console blocks, and checks that they print what it shows.
set -eu

project=$(dirname "$0")/..
cp -r "$project/example" .
mkdir tmp
ln -s "$PROGRAM" tmp/main

awk '
  /^```/ { is_console = ($0 == "```console"); next }
  !is_console { next }
  sub(/^\$ /, "") || is_continued { print > "commands"; is_continued = /\\$/; next }
  { print > "shown" }' "$project/README.md"

# The groups begin with a byte-order mark, which a terminal doesn't show.
sh -e commands > printed
sed "s/^$(printf '\357\273\277')//" printed | diff shown -
