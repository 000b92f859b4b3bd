#!/bin/sh
# Runs README.md's program under "Starting and quitting", which users copy, on damaged saves.
set -eu
export LC_ALL=C

mkdir -p tmp
work=$(mktemp -d "$PWD/tmp/starting.XXXXXX")
trap 'rm -rf "$work"' EXIT

sed -n '/^## Starting and quitting/,/^- /p' README.md > "$work/section"
sed -n '/^```stet/,/^```$/p' "$work/section" |
  sed '/^```/d; s|desktop/windowplace|windowplace|' > "$work/main.stet"
sed -n 's/^    \(editor is \)/\1/p' "$work/section" > "$work/expected"
stet build "$work/main.stet" --dev -o "$work/sample"
cd "$work"

fail() {
  echo "$1" >&2
  cat log >&2
  exit 1
}

# Given the file `damaged` as its save, the program sets that aside and starts afresh.
starts_afresh() {
  cp damaged windows.json
  ./sample > printed 2> log || fail "it didn't start with a save that's $1"
  cmp -s printed expected || fail "it printed other lines with a save that's $1"
  cmp -s damaged windows.json.refused || fail "it didn't set aside a save that's $1"
}

./sample > printed 2> log || fail "it didn't start with no save"
cmp -s printed expected || fail "it printed other lines with no save"
sed 's/"editor"/"café"/' windows.json > save

before=$(sed 's/é.*//' save)
head -c $((${#before} + 1)) save > damaged
starts_afresh 'cut short in the middle of an "é"'
