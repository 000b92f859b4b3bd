#!/bin/sh
# Follows README.md as a new user would: makes a program, adds the package, and runs each example.
# Run it from the package's folder. The first time, `stet add` spends over a minute on proofs.
set -eu

package=$PWD
work=$(mktemp -d)
trap 'rm -rf "$work"' EXIT
cd "$work"

section() { sed -n "/^## $1/,/^## /p" "$package/README.md"; }

# Prints what's in a section's fenced block of one kind.
block() { section "$1" | sed -n "/^\`\`\`$2/,/^\`\`\`\$/p" | sed '/^```/d'; }

# A section's output is indented, and follows its program.
runs_as_shown() {
  block "$1" stet > src/main.stet
  section "$1" | sed '/^```./,/^```$/d' | sed -n 's/^    //p' > "$work/expected"
  stet run > "$work/printed"
  [ -s "$work/expected" ]
  diff "$work/expected" "$work/printed"
}

eval "$(block 'A first program' sh | sed 's|PATH/TO/THIS/FOLDER|"$package"|')"
runs_as_shown 'A first program'

block 'Starting and quitting' text > "$work/limits"
sed "/^limits src\/main.stet/r $work/limits" package.stet > "$work/package.stet"
mv "$work/package.stet" package.stet
runs_as_shown 'Starting and quitting'
