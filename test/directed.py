#!/usr/bin/env python3
"""Does what walks.py does, for scenes with marks and an end.

An argument sets how many random scenes are tried.
"""
import random
import sys
from collections import Counter
from pathlib import Path

from helpers.checks import check
from helpers.directing import heels_of, random_directed
from helpers.program import example, footfalls, run_program
from helpers.scenes import tiny_trudge


def check_refusal(scene, index, earliest, fps):
    run = run_program(scene, fps)
    problem = f"marks[{index}]: frame {earliest - 1} is too early, and the earliest is {earliest}"
    assert (run.returncode, run.stdout, run.stderr) == (2, "", f"footsteps: scene.json: {problem}\n"), (run, scene)
    assert not Path("walk.svg").exists(), "a refused scene was drawn"


def check_random(rng):
    """Returns the notable cases that this walk met."""
    scene, fps, heels, too_early, met = random_directed(rng)
    for refused in too_early:
        check_refusal(*refused, fps)
    if check(scene, fps)["got across"] and "end" in scene:
        met.add("reached an end")
    assert heels_of(scene, fps) == heels, f"the timing moved a foothold in {scene}"
    return met


# The latest frame and the longest hold.
marks = [{"at": 68, "frame": 100000, "hold": 100000}]
run = run_program({"floor": [{"to": 92}], "marks": marks}, 24)
assert [row["frame"] for row in footfalls(run)] == ["100000", "200012"], run
assert run.returncode == 0 and ">R 200012<" in Path("walk.svg").read_text()

for fps in (12, 24, 30):
    assert check(example("cradle"), fps)["got across"]

# A very slow scuff stays off the floor until its frame, and then the next step is as quick as can be.
for foot in (5, 500):
    marks = [{"at": 2, "frame": 3000}, {"at": 4, "frame": 3005}]
    check(tiny_trudge(foot) | {"marks": marks}, 24)

scene_count = int(sys.argv[1]) if len(sys.argv) > 1 else 150
met = Counter(case for seed in range(scene_count) for case in check_random(random.Random(seed)))
assert len(met) == 6 and min(met.values()) >= scene_count // 20, met
