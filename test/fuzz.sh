#!/bin/sh
# Runs fuzz/main.stet in an optimized build, since a slip may show in only a few boxes in a million.
set -eu

folder=$(mktemp -d)
trap 'rm -rf "$folder"' EXIT
stet build fuzz/main.stet -o "$folder/fuzz"
"$folder/fuzz" 0 1000000
