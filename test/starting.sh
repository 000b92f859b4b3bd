#!/bin/sh
# Runs README.md's program under "Starting and quitting", which users copy, on damaged saves.
set -eu
export LC_ALL=C

mkdir -p tmp
work=$(mktemp -d "$PWD/tmp/starting.XXXXXX")
trap 'rm -rf "$work"' EXIT

sed -n '/^## Starting and quitting/,/^- /p' README.md > "$work/section"
sed -n '/^```stet/,/^```$/p' "$work/section" |
  sed '/^```/d; s|desktop/windowplace|windowplace|' > "$work/main.stet"
sed -n 's/^    \(editor is \)/\1/p' "$work/section" > "$work/expected"
stet build "$work/main.stet" --dev -o "$work/sample"
cd "$work"

fail() {
  echo "$1" >&2
  cat log >&2
  exit 1
}

# Given the file `damaged` as its save, the program sets that aside and starts afresh.
starts_afresh() {
  cp damaged windows.json
  ./sample > printed 2> log || fail "it didn't start with a save that's $1"
  cmp -s printed expected || fail "it printed other lines with a save that's $1"
  cmp -s damaged windows.json.refused || fail "it didn't set aside a save that's $1"
}

./sample > printed 2> log || fail "it didn't start with no save"
cmp -s printed expected || fail "it printed other lines with no save"
sed 's/"editor"/"café €𝄞"/' windows.json > save

before=$(sed 's/é.*//' save)
head -c $((${#before} + 1)) save > damaged
starts_afresh 'cut short in the middle of an "é"'

# Damage doesn't respect characters. This goes through the id, whose characters have 1 to 4 bytes,
# a byte at a time, and through the rest in longer strides.
size=$(wc -c < save)
for at in $(seq ${#before} $((${#before} + 10))) $(seq 0 23 $((size - 1))); do
  head -c "$at" save > damaged
  starts_afresh "cut short at byte $at"
  for byte in 000 300 377; do
    { head -c "$at" save; printf "\\$byte"; tail -c +$((at + 2)) save; } > damaged
    starts_afresh "altered at byte $at, to octal $byte"
  done
done

# The undamaged save is loaded, so the above was down to the damage.
rm windows.json.refused
cp save windows.json
./sample > printed 2> log || fail "it didn't start with a good save"
grep -q café windows.json || fail "it didn't keep a good save's window"

# A file that can't be read may be a good one. A folder stands in for it, since root can read any.
rm windows.json
mkdir windows.json
status=0
./sample > printed 2> log || status=$?
[ "$status" = 1 ] && [ ! -s printed ] || fail "it started with a save that can't be read"
[ -d windows.json ] && [ ! -e windows.json.refused ] || fail "it moved a save that can't be read"
