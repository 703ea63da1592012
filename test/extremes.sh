#!/bin/sh
# Runs fuzz/extremes.stet, which needs an optimized build and a frame of 160 MB.
set -eu

folder=$(mktemp -d)
trap 'rm -rf "$folder"' EXIT
stet build fuzz/extremes.stet -o "$folder/extremes"
"$folder/extremes" 0 200000
