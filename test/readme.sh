#!/bin/sh
# Runs each of README.md's examples in a new project, as a user would, and compares what it prints
# with the block of text that follows it.
set -eu

package=$(pwd)
project=$(mktemp -d)
trap 'rm -rf "$project"' EXIT
cd "$project"
stet new . tool empty
stet add "$package" local/graphwalk

awk '
  /^```stet$/ { examples += 1; file = examples ".example"; next }
  /^```text$/ { file = examples ".expected"; next }
  /^```$/     { file = ""; next }
  file        { print > file }
' "$package/README.md"

for example in *.example; do
  cp "$example" src/main.stet
  stet run src/main.stet > printed
  diff "${example%.example}.expected" printed
done
