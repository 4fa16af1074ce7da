#!/bin/sh
# Adds the package to a new project, as README.md says to, and uses it from there.
set -eu

# Releases use every core, and test/speed.sh is timing itself beside them.
renice -n 19 $$

. test/releasing.inc

# Each of the README's examples is proved and released, and prints what its comments say.
awk '/^```$/ { file = "" } file { print > file } /^```stet$/ { file = "example" ++count ".txt" }' \
  "$package/README.md"

for example in example*.txt; do
  cp "$example" src/main.stet
  grep 'Console.print' src/main.stet | sed 's|.*  // ||' > expected.txt
  test -s expected.txt
  stet prove
  stet release
  out/main > printed.txt
  diff expected.txt printed.txt
done

sed 's|^import truth|import local/truth|' "$package/demo/main.stet" > src/main.stet
stet release
out/main | grep 'The answer is yes'

# The laws would mean nothing if a user could change an answer's truth or its reasons.
expect_refused() {
  cat > src/main.stet <<STET
import local/truth { fact }

fn main() {
  var answer = fact("adult", :unknown)
  $1
  Console.print(answer.explain())
}
STET

  if stet check src/main.stet > refusal.txt 2>&1; then
    echo "A user could write: $1"
    exit 1
  fi

  cat refusal.txt
  grep -q 'private-field' refusal.txt
}

expect_refused 'answer.truth = :yes'
expect_refused 'answer.reasons.clear()'
