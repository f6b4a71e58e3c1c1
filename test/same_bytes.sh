#!/bin/sh
# Fails if a recording's bytes depend on the number of cores, or on how its clicks are pushed.
set -e
folder=$(mktemp -d)
trap 'rm -r "$folder"' EXIT
stet build tests/same_bytes/main.stet -o "$folder/digests"
STET_CORES=1 "$folder/digests" > "$folder/one"
STET_CORES=4 "$folder/digests" > "$folder/four"
test -s "$folder/one"
diff "$folder/one" "$folder/four"
