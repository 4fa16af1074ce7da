#!/bin/sh
# A user's release checks the package's generic code again, for their own type of label. So this
# releases a program that makes every call, once for each kind of label.
set -eu

# Releases use every core, and test/speed.sh is timing itself beside them.
renice -n 19 $$

. test/releasing.inc

expect_explained 'type Label = Int' 1 2
expect_explained 'data Label { name: Text, year: Int }' \
  'Label { name: "a", year: 1 }' 'Label { name: "a", year: 2 }'

# A user may ask for stricter checks.
expect_right 'must not panic
must terminate
type Label = Text' '"a"' '"b"'

# The prover treats () differently from other types. By itself, it only makes one label.
expect_released 'type Label = ()' '()' '()'
