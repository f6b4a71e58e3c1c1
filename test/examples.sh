#!/bin/sh
# Runs each example in README.md and WINDOWS.md, and fails unless it prints what's shown after it.
set -e
mkdir -p tmp
folder=$(mktemp -d "$PWD/tmp/examples_XXXXXX")
trap 'rm -r "$folder"' EXIT

# Prints a page's Nth block of code that's marked with this language.
block() {
  awk -v n="$2" -v mark="\`\`\`$3" '/^```/ { on = $0 == mark && ++seen == n; next } on' "$1"
}

for page in README.md WINDOWS.md; do
  count=$(grep -c '^```stet$' "$page")
  for number in $(seq "$count"); do
    # Inside the package, it goes by its own name.
    block "$page" "$number" stet | sed 's|^import lab/photons|import photons|' > "$folder/main.stet"
    block "$page" "$number" text > "$folder/expected"
    stet build "$folder/main.stet" --dev -o "$folder/example"
    (cd "$folder" && ./example > printed)
    diff "$folder/expected" "$folder/printed"
  done
done
