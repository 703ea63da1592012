#!/bin/sh
# Paints whole windows with an optimized build, on one core and then on all of them, which the tests
# in Stet can't do. The checksums are those of the general painter, from before there were slices.
# The one with shadows is from when they were added.
set -eu

folder=$(mktemp -d)
trap 'rm -rf "$folder"' EXIT
stet build bench/repaints.stet -o "$folder/repaints"

expected='1920 x 1080: fd53a3476c7a5d52
3840 x 2160: 6b47a30b4aac04a3
1920 x 1080 with shadows: ff43a7b4fdc236a4'
test "$(STET_CORES=1 "$folder/repaints" 12 3)" = "$expected"
test "$("$folder/repaints" 12 3)" = "$expected"
