#!/bin/sh
# Runs each example in the guides, and compares what it prints with the text that follows it.
set -eu

work="$(pwd)/tmp/readme"
rm -rf "$work"
mkdir -p "$work"
trap 'rm -rf "$work"' EXIT

awk -v work="$work" '
  /^```stet$/ { example++; file = work "/example" example ".stet"; next }
  /^```text$/ { file = work "/example" example ".txt"; next }
  /^```$/ { file = "" }
  file { sub("^import lab/", "import "); print > file }
' README.md EXTENDING.md

cd "$work"
for example in example*.stet; do
  name=${example%.stet}
  stet build "$example" --dev -o "$name" > built.txt 2>&1 || { cat built.txt; exit 1; }
  "./$name" > printed.txt
  diff -B "$name.txt" printed.txt
done
