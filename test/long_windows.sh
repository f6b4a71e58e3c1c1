#!/bin/sh
# Reads windows from long recordings. It's built first, since under `stet run` its peak memory would
# start at the compiler's.
set -e
folder=$(mktemp -d)
trap 'rm -r "$folder"' EXIT
stet build tests/long_windows/main.stet -o "$folder/long_windows"
STET_CORES=4 "$folder/long_windows"
