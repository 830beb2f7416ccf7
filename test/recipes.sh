#!/bin/sh
# Designers keep recipes, so each of these has to grow the same pixels in every version.
set -e
samples="$(dirname "$0")/../recipes"

expect_checksum() {
  "$PROGRAM" grow "$1" -o - > picture.ppm
  [ "$(cksum < picture.ppm)" = "$2" ] || { echo "$1 grew a different picture"; exit 1; }
}

expect_checksum "$samples/tents.json" '1648942375 288015'
expect_checksum "$samples/stripes.json" '637909385 288015'
expect_checksum "$samples/dots.json" '982927794 288015'

# The same samples, as they were saved before recipes had `first_patch`.
for name in tents stripes dots; do
  grep -v first_patch "$samples/$name.json" > "old-$name.json"
done

expect_checksum old-tents.json '1419121138 288015'
expect_checksum old-stripes.json '506233223 288015'
expect_checksum old-dots.json '2541953386 288015'
