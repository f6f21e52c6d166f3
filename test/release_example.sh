#!/bin/sh
# README.md's first example runs by the commands that it gives, prints what it shows, and can be
# released as it stands.
set -eu

package=$PWD
work=$(mktemp -d)
trap 'rm -rf "$work"' EXIT

# Prints one of README.md's blocks, given its language and its place among those in that language.
block() {
  awk -v fence="\`\`\`$1" -v wanted="$2" \
    '/^```$/ && inside { exit } inside; $0 == fence && ++seen == wanted { inside = 1 }' \
    "$package/README.md"
}

mkdir "$work/program"
(
  cd "$work/program"
  block sh 1 | sed 's|PATH/TO/LIGATRON|"$package"|' | package=$package sh -eu >/dev/null
  block stet 1 >src/main.stet
  block sh 2 | sh -eu >"$work/printed"
)

block text 1 | diff -u - "$work/printed"
block stet 1 | sh test/support/release.sh "$(block text 1)"
