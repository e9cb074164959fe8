#!/bin/sh
# A comparison takes a few lag fits, and the ordinary model and its test are quick on any network.
set -eu

folder=$(mktemp -d)
trap 'rm -r "$folder"' EXIT
stet build bench/compare.stet -o "$folder/compare"
"$folder/compare"
