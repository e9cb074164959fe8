#!/bin/sh
# A short watch list is quick, however large the map.
set -eu

folder=$(mktemp -d)
trap 'rm -r "$folder"' EXIT
stet build bench/watch_list.stet -o "$folder/watch_list"
"$folder/watch_list"
