#!/bin/sh
# Builds the demo, and checks what it prints and the sound that it saves.
set -e
work=$(mktemp -d)
trap 'rm -r "$work"' EXIT

stet build demo/main.stet -o "$work/demo"
"$work/demo" "$work/voices.wav" > "$work/printed"
diff test/demo.expected "$work/printed"

python3 - "$work/voices.wav" <<'PYTHON'
import array, sys, wave

with wave.open(sys.argv[1]) as sound:
    assert sound.getparams()[:3] == (1, 2, 48000)
    samples = array.array("h", sound.readframes(sound.getnframes()))
assert len(samples) % 800 == 0
assert {abs(sample) for sample in samples} == {0, 4000, 8000, 12000}
PYTHON
