#!/usr/bin/env python3
"""Runs the built program, and checks the rules against the files that it writes.

An argument sets how many random scenes are tried.
"""
import random
import sys
from collections import Counter

from helpers.checks import check
from helpers.program import example
from helpers.scenes import LONGEST, random_fps, random_scene, tiny_trudge

for fps in (1, 12, 24, 30, 120):
    assert check(example("nursery"), fps)["got across"]
    assert check(example("blocked"), fps)["stopped at a gap"]

assert check(LONGEST, 24)["got across"]

# A tiny trudge barely leaves the floor, so rounding could put it down before its listed frame.
for foot in (5, 500):
    check(tiny_trudge(foot), 120)

scene_count = int(sys.argv[1]) if len(sys.argv) > 1 else 300
met = Counter()
for seed in range(scene_count):
    rng = random.Random(seed)
    met.update(check(random_scene(rng), random_fps(rng)))

# The checks would show little if every figure stopped at once.
assert min(met.values()) >= scene_count // 20, met
