#!/bin/sh
# Runs the commands in README.md's console blocks, and expects just the output that it shows.
set -eu

project=$(cd "$(dirname "$0")/.." && pwd)
mkdir out example
cp "$PROGRAM" out/bands
cp "$project"/example/* example/
cd example

sed -n '/^```console$/,/^```$/p' "$project/README.md" | grep -v '^```' > shown
sed -n 's/^\$ //p' shown | while read -r command; do
  echo "\$ $command"
  sh -c "$command"
done > printed
diff shown printed
