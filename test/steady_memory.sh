#!/bin/sh
# Fails if streaming's memory grows with the recording.
set -e
folder=$(mktemp -d)
trap 'rm -r "$folder"' EXIT
stet build bench/memory.stet -o "$folder/memory"

# On one core the peak doesn't move at all. On several, it depends on which core ran what, and takes
# billions of clicks to level off.
STET_CORES=1 "$folder/memory" 1
STET_CORES=4 "$folder/memory" 16
