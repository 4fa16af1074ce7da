#!/bin/sh
# The limits on judging a rule are for an optimized build, which tests don't get.
set -eu

folder=$(mktemp -d)
trap 'rm -rf "$folder"' EXIT
for program in speed/*.stet; do
  stet build "$program" -o "$folder/speed"
  "$folder/speed"
done
