#!/bin/sh
# A runaway on a trade network is refused in seconds, whichever end it is numbered from.
set -eu

folder=$(mktemp -d)
trap 'rm -r "$folder"' EXIT
stet build bench/trade.stet -o "$folder/trade"
"$folder/trade"
