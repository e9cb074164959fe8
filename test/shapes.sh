#!/bin/sh
# A place with very many neighbors doesn't make a fit's time grow faster than the map.
set -eu

folder=$(mktemp -d)
trap 'rm -r "$folder"' EXIT
stet build bench/shapes.stet -o "$folder/shapes"
"$folder/shapes"
