#!/bin/sh
# README.md's first example can be released as it stands.
set -eu

awk '/^```$/ && inside { exit } inside; /^```stet$/ { inside = 1 }' README.md |
  sh test/support/release.sh
