#!/bin/sh
# Changes a name many times in each of the benchmark's scripts, and checks the window, the time and
# the memory.
set -e
work=$(mktemp -d)
trap 'rm -r "$work"' EXIT

stet build bench/names.stet -o "$work/names"
python3 - "$work/names" <<'PYTHON'
import os, subprocess, sys

# Returns what it printed, and the resources that it used.
def run(script, changes):
    child = subprocess.Popen([sys.argv[1], script, str(changes)], stdout=subprocess.PIPE, text=True)
    printed = child.stdout.read().strip()
    _, status, usage = os.wait4(child.pid, 0)
    assert status == 0
    return printed, usage

for script, changes, expected in [
    ("scenes", 100_000, "[1, 0, 0, 0], then [1, 0, 0, 0], and started again [2, 2, 0, 0]"),
    ("crowd", 100_000, "[1, 0, 0, 0], then [1, 0, 0, 0], and started again [2, 2, 0, 0]"),
    ("small", 1_000_000, "[1, 3, 1, 1], then [1, 3, 1, 1], and started again [2, 2, 2, 3]"),
]:
    _, few = run(script, 100)
    printed, many = run(script, changes)
    assert printed == expected, (script, printed)
    assert many.ru_utime + many.ru_stime < 10, (script, many)
    assert many.ru_maxrss < few.ru_maxrss + 4096, (script, few, many)  # In kilobytes.
PYTHON
