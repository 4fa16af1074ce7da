#!/bin/sh
# The limits on judging a rule are for an optimized build, which tests don't get.
set -eu

folder=$(mktemp -d)
trap 'rm -rf "$folder"' EXIT
stet build speed/main.stet -o "$folder/speed"
"$folder/speed"
