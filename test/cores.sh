#!/bin/sh
# The optimized build gives the same answers for 22,500 places on one core as on all of them.
set -eu

folder=$(mktemp -d)
trap 'rm -r "$folder"' EXIT
stet build bench/main.stet -o "$folder/bench"

if ! core=$(taskset -cp $$ | sed 's/.*[ ,-]//') || [ -z "$core" ]; then
  echo "taskset isn't available" > "$SKIP_FILE"
  exit 0
fi

"$folder/bench" 150 > "$folder/all"
taskset -c "$core" "$folder/bench" 150 > "$folder/one"

# Each line ends with how long it took.
findings=$(sed 's/ in .*//' "$folder/all")
echo "$findings"
[ "$(echo "$findings" | wc -l)" -eq 4 ]
[ "$findings" = "$(sed 's/ in .*//' "$folder/one")" ]
