#!/bin/sh
# Releases programs that say `must not panic`. They're in a project of their own, since a caller's
# build proves less about this package than the package's own does.
set -eu

package=$PWD
work=$(mktemp -d)
trap 'rm -rf "$work"' EXIT
stet new "$work/caller" tool empty
cd "$work/caller"
stet add "$package" lens/undistort

# Releases the program on standard input with that line above it, and expects it to print $1.
expect_release() {
  { printf 'must not panic\n\n'; cat; } > src/main.stet
  stet release -o out/caller
  printed=$(out/caller)
  [ "$printed" = "$1" ] || { echo "it printed: $printed"; exit 1; }
}

awk '/^```$/ { exit } is_code; /^```stet$/ { is_code = 1 }' "$package/README.md" |
  expect_release "the corners can't be undistorted
80.70, 141.96"
