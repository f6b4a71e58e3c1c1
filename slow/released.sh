#!/bin/sh
# Adds the package to new programs outside it, as a user does, and releases and runs them. Start it
# in the package's folder. It takes some minutes, since a user proves the package afresh.
set -e
package=$PWD
folder=$(mktemp -d)
trap 'rm -rf "$folder"' EXIT

# Makes a program with this name that has added the package, and goes into it.
new_program() {
  echo "== $1"
  stet new "$folder/$1" tool empty > /dev/null
  cd "$folder/$1"
  stet add "$package" lab/photons
}

# With the permissions that its own code needs, the program has to print these lines, both built and
# released.
expect_lines() {
  printf '%s\n' "$@" > expected
  stet needs src/main.stet --fix > /dev/null
  stet build
  stet release -o out/main
  for made in tmp/main out/main; do
    "$made" > printed
    diff expected printed
  done
}

# Prints a page's Nth block of code that's marked with this language.
block() {
  awk -v n="$2" -v mark="\`\`\`$3" '/^```/ { on = $0 == mark && ++seen == n; next } on' "$package/$1.md"
}

# Makes a program of a page's Nth example.
example() {
  new_program "example_$(echo "$1" | tr A-Z a-z)_$2"
  block "$1" "$2" stet > src/main.stet
}

# Makes a program of the file with this name in programs/.
program() {
  new_program "$1"
  as_user='s|^import photons|import lab/photons|'
  sed "$as_user" "$package/slow/programs/$1.stet" > src/main.stet
  sed "$as_user" "$package/slow/programs/sample.stet" > src/sample.stet
}

new_program empty
stet prove deps

for page in README WINDOWS; do
  count=$(grep -c '^```stet$' "$package/$page.md")
  for number in $(seq "$count"); do
    example "$page" "$number"
    expect_lines "$(block "$page" "$number" text)"
  done
done

program only_opens
expect_lines '10000 clicks'

program salvages
expect_lines 'the recording is cut off' '500 clicks' '500 clicks'

program limits_window
expect_lines '334 clicks' 'too_many_clicks'

program streams
expect_lines '[1000, 1000, 1000, 1000, 1000, 1000, 1000, 1000, 1000, 1000]' 'exact: true'

program every_call
expect_lines 'unpacked: true' 'memory: true' 'edits: true' 'own failure: true' 'panics: true' 'file: true'

echo 'Every program was released, and printed what it should.'
