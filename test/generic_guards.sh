#!/bin/sh
# Fails if a `must` line covers a guard in a generic function, and only the prover of claims can show
# that it holds. `stet prove` accepts that, but a user's release checks generic code afresh for its
# own closures, without that prover. slow/released.sh tries real releases.
set -e
folder=$(mktemp -d)
trap 'rm -r "$folder"' EXIT
stet check photons.stet -v > "$folder/guards" 2>&1 || { cat "$folder/guards"; exit 1; }

# Plain functions may have such guards, and some do. So finding none means that the wording changed.
grep 'left to the prover of claims' "$folder/guards" > "$folder/left" ||
  { echo "stet check -v no longer lists guards as this script expects"; exit 1; }

status=0
while IFS=: read -r file line rest; do
  signature=$(head -n "$line" "$file" | grep -E '^([a-z]+ )*fn ' | tail -n 1)
  if echo "$signature" | grep -qE 'fn [A-Za-z0-9_.]+<'; then
    echo "$file:$line:$rest"
    status=1
  fi
done < "$folder/left"

exit "$status"
