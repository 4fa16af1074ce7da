#!/bin/sh
# The rest of test/any_label.sh's labels. Run it from the project's top after changing generic code.
set -eu

. test/releasing.inc

expect_right 'type Label = (Text, u8?)' '("a", none)' '("a", 1)'
expect_right 'type Label = leaf | branch(List<Label>)' ':leaf' ':branch([:leaf])'
expect_right 'type Label = (Int, ())' '(1, ())' '(2, ())'
expect_right 'data Label { tag: (), name: Text }' \
  'Label { tag: (), name: "a" }' 'Label { tag: (), name: "b" }'
