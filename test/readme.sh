#!/bin/sh
# Runs each example in README.md as a program that has added this package, and checks its output.
set -e
package=$(pwd)
work=$(mktemp -d)
trap 'rm -r "$work"' EXIT

stet new "$work/game" tool empty
cd "$work/game"
stet add "$package" tiny/dialogue
for example in 1 2; do
  awk -v wanted="$example" '
    /^```$/ { inside = 0 }
    inside && seen == wanted
    /^```stet$/ { inside = 1; seen += 1 }
  ' "$package/README.md" > src/main.stet
  stet run src/main.stet >> ../printed
done

diff - ../printed <<'EXPECTED'
line 2: scene `dock` takes 2 pages, and its limit is 1
cue: bell
paid 120 gold
line 6: the font has no `百` (U+767E)
EXPECTED
