#!/bin/sh
# Runs each command that README.md shows, and compares its output with what's shown there.
set -eu

project=$(dirname "$0")/..
mkdir example tmp
cp "$project"/example/* example
ln -s "$PROGRAM" tmp/keepup

# An example runs from a line that begins with a prompt to the end of its block.
awk '/^\$ / { file = "block" ++count } /^```/ { file = "" } file { print > file }' "$project/README.md"

for name in forecast plan trace; do
  grep -q "^\$ tmp/keepup $name " block*
done

for block in block*; do
  $(sed -n '1s/^\$ //p' "$block") > printed

  # An ellipsis stands for the rest of the output.
  sed '1d; /^…$/,$d' "$block" > shown
  if grep -q '^…$' "$block"; then
    head -n "$(wc -l < shown)" printed | diff shown -
  else
    diff shown printed
  fi
done
