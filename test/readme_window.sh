#!/bin/sh
# Runs WINDOWS.md's examples of windows, and fails unless they print what WINDOWS.md says.
set -e
mkdir -p tmp
folder=$(mktemp -d "$PWD/tmp/readme_XXXXXX")
trap 'rm -r "$folder"' EXIT

# Prints the section's block of code that's marked with this language.
block() { sed -n "/^## $section/,/^## /p" WINDOWS.md | sed -n "/^\`\`\`$1\$/,/^\`\`\`\$/p" | grep -v '^```'; }

for section in 'Reading a window' 'Taking out cable delays'; do
  # Inside the package, it goes by its own name.
  block stet | sed 's|^import lab/photons|import photons|' > "$folder/main.stet"
  block text > "$folder/expected"
  stet build "$folder/main.stet" --dev -o "$folder/example"
  (cd "$folder" && ./example > printed)
  diff "$folder/expected" "$folder/printed"
done
