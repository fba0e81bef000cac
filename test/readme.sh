#!/bin/sh
# Builds each program in README.md as it's shown, from another project, and compares what it prints
# with the block of text that follows it.
set -eu

package=$PWD
work=$(mktemp -d)
trap 'rm -rf "$work"' EXIT

awk -v folder="$work" '
  /^```stet$/ { count += 1; file = folder "/" count ".stet"; next }
  /^```text$/ { file = folder "/" count ".expected"; next }
  /^```/ { file = ""; next }
  file { print > file }
' README.md

stet new "$work/caller" tool empty
cd "$work/caller"
stet add "$package" lens/undistort

for example in "$work"/*.stet; do
  cp "$example" src/main.stet
  stet run src/main.stet > "$work/printed"
  diff "${example%.stet}.expected" "$work/printed"
done
