#!/bin/sh
# Designers keep recipes, so the ones in recipes/ have to grow the same pixels in every version.
set -e

expect_checksum() {
  "$PROGRAM" grow "$(dirname "$0")/../recipes/$1.json" -o - > picture.ppm
  [ "$(cksum < picture.ppm)" = "$2" ] || { echo "recipes/$1.json grew a different picture"; exit 1; }
}

expect_checksum tents '1419121138 288015'
expect_checksum stripes '506233223 288015'
expect_checksum dots '2541953386 288015'
