#!/bin/sh
# Runs each command that README.md shows, and compares its output with what's shown there.
set -eu

project=$(dirname "$0")/..
mkdir example
cp "$project/example/line.txt" "$project/example/cars.csv" example

for name in forecast plan trace; do
  sed -n "/^\$ tmp\/keepup $name /,/^\`\`\`/p" "$project/README.md" > block
  arguments=$(sed -n '1s/^\$ tmp\/keepup //p' block)
  "$PROGRAM" $arguments > printed

  # An ellipsis stands for the rest of the output.
  sed '1d; $d; /^…$/,$d' block > shown
  if grep -q '^…$' block; then
    head -n "$(wc -l < shown)" printed | diff shown -
  else
    diff shown printed
  fi
done
