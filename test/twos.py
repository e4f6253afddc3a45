#!/usr/bin/env python3
"""Checks a run with --twos against the same run without it, for the scenes of directed.py.

An argument sets how many random scenes are tried.
"""
import random
import re
import sys
from pathlib import Path
from xml.etree import ElementTree

from helpers.directing import random_directed
from helpers.drawing import check_drawing
from helpers.model import Model
from helpers.program import example, footfalls, landings, run_program, shown_on_failure

VALUES = re.compile(r' values="([^"]*)"')


def drawings(picture):
    """All that moves, on each frame."""
    return list(zip(*(values.split(";") for values in VALUES.findall(picture)), strict=True))


def exposures(length, holds):
    """(first frame, frames) for each drawing. `holds` has the hold, or 0, at each footfall's frame."""
    starts = [0, *holds]
    for start, end in zip(starts, starts[1:] + [length]):
        pairs, odd = [2] * ((end - start) // 2), [1] * ((end - start) % 2)
        for frames in odd + pairs if holds.get(start) else pairs + odd:
            yield start, frames
            start += frames


def check_exposures(model, ones, twos, listed):
    assert VALUES.sub("", twos) == VALUES.sub("", ones), "more than the drawings' timing has changed"
    holds = {frame: model.marks.get(heel, {}).get("hold", 0) for frame, _, heel in listed[:-1]}
    holds |= {frame: 0 for frame, _, _ in listed[-1:]}  # The closing step has no mark of its own.
    due = drawings(ones)
    expected = [due[first] for first, frames in exposures(len(due), holds) for _ in range(frames)]
    assert drawings(twos) == expected, "the wrong drawing is shown"


def check_twos(scene, fps):
    model = Model(scene)
    with shown_on_failure(scene, fps):
        run = run_program(scene, fps)
        ones = Path("walk.svg").read_text()
        again = run_program(scene, fps, "--twos")
        twos = Path("walk.svg").read_text()
        assert (again.returncode, again.stdout, again.stderr) == (run.returncode, run.stdout, run.stderr), again
        listed = landings(footfalls(run))
        check_exposures(model, ones, twos, listed)

        # The picture's own rules still hold, such as that the feet land on their listed frames.
        check_drawing(model, ElementTree.fromstring(twos), fps, listed, model.gap_after(model.furthest()))


for fps in (12, 24, 30):
    check_twos(example("cradle"), fps)
    check_twos(example("nursery"), fps)

for seed in range(int(sys.argv[1]) if len(sys.argv) > 1 else 150):
    directed = random_directed(random.Random(seed))
    check_twos(directed.scene, directed.fps)
