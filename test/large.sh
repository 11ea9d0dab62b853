#!/bin/sh
# Runs the benchmark's large scripts, and checks that no cue is lost, no budget is broken, and each
# loop is found.
set -e
work=$(mktemp -d)
trap 'rm -r "$work"' EXIT

stet build bench/main.stet -o "$work/bench"
"$work/bench" > "$work/printed"
diff - "$work/printed" <<'EXPECTED'
20,000 scenes: 40000 cues, 0 warnings, at most 4 uploads
one page: 40000 cues, 2 warnings, at most 4 uploads
one word: 0 cues, 3 warnings, at most 4 uploads
joined words: 0 cues, 3 warnings, at most 4 uploads
soft hyphens: 0 cues, 2 warnings, at most 4 uploads
one late soft hyphen: 0 cues, 3 warnings, at most 4 uploads
soft hyphens in a row: 800000 cues, 2 warnings, at most 4 uploads
compounds: 0 cues, 2 warnings, at most 4 uploads
tags alone: 800000 cues, 2 warnings, at most 4 uploads
lines that end in CR: 40000 cues, 0 warnings, at most 4 uploads
a question and its tags: 400008 frames, 1 pages
a chain: 0 warnings, from []
a ring: 1 warnings, from [line 1: scene `s0` is in a loop of @gotos that never ends]
a ring in reverse: 1 warnings, from [line 1: scene `s0` is in a loop of @gotos that never ends]
a chain into a loop: 1 warnings, from [line 199999: scene `s99999` is in a loop of @gotos that never ends]
a chain back into a loop: 1 warnings, from [line 1: scene `s0` is in a loop of @gotos that never ends]
many ways into a ring: 1 warnings, from [line 100001: scene `s50000` is in a loop of @gotos that never ends]
a loop each: 100000 warnings, from [line 1: scene `s0` is in a loop of @gotos that never ends]
EXPECTED
