#!/bin/sh
# Each of these programs in bench/ fails if it's far too slow, and says at its top what it times.
set -eu

folder=$(mktemp -d)
trap 'rm -r "$folder"' EXIT
for name in compare shapes trade watch_list; do
  stet build "bench/$name.stet" -o "$folder/$name"
  "$folder/$name"
done
