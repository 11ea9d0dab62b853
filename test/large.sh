#!/bin/sh
# Runs the benchmark's large scripts, and checks that no cue is lost and no budget is broken.
set -e
work=$(mktemp -d)
trap 'rm -r "$work"' EXIT

stet build bench/main.stet -o "$work/bench"
"$work/bench" > "$work/printed"
diff - "$work/printed" <<'EXPECTED'
20,000 scenes: 40000 cues, 0 warnings, at most 4 uploads
one page: 40000 cues, 2 warnings, at most 4 uploads
one word: 0 cues, 3 warnings, at most 4 uploads
joined words: 0 cues, 3 warnings, at most 4 uploads
EXPECTED
