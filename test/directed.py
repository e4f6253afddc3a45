#!/usr/bin/env python3
"""Does what walks.py does, for scenes with marks and an end, and then again on twos.

An argument sets how many random scenes are tried.
"""
import bisect
import hashlib
import random
import sys
from collections import Counter
from pathlib import Path

from helpers.checks import check
from helpers.model import Model
from helpers.program import example, footfalls, run_program
from helpers.scenes import random_scene


def heels_of(scene, fps):
    return [int(row["x"]) for row in footfalls(run_program(scene, fps))]


def place_marks(rng, scene):
    model = Model(scene)
    footholds = list(filter(model.is_foothold, range(model.start, model.length)))
    if rng.random() < 0.5:
        scene["end"] = rng.choice(footholds[len(footholds) // 2:])
    places = [x for x in footholds[1:] if x <= scene.get("end", x)]
    chosen = set(rng.sample(places, min(rng.randint(1, 4), len(places))))
    if rng.random() < 0.3:
        chosen.update(places[-1:])
    scene["marks"] = [{"at": x} for x in rng.sample(sorted(chosen), len(chosen))]


def earliest_frame(scene, mark, heels, fps):
    """Tries frames on the model, to find the first that it accepts."""
    model = Model(scene)

    def would_do(frame):
        model.marks[mark["at"]] = mark | {"frame": frame}
        return model.footfall_frames(heels, fps) is not None

    return bisect.bisect_left(range(100001), True, key=would_do)


def check_refusal(scene, mark, earliest, fps):
    mark["frame"] = earliest - 1
    run = run_program(scene, fps)
    problem = f"marks[{scene['marks'].index(mark)}]: frame {earliest - 1} is too early, and the earliest is {earliest}"
    assert (run.returncode, run.stdout, run.stderr) == (2, "", f"footsteps: scene.json: {problem}\n"), (run, scene)
    assert not Path("walk.svg").exists(), "a refused scene was drawn"


def check_random(rng):
    """Returns the notable cases that this walk met."""
    scene, fps = random_scene(rng), rng.choice((1, 24, 120, rng.randint(1, 120)))
    place_marks(rng, scene)
    heels, met = heels_of(scene, fps), set()
    for mark in sorted(scene["marks"], key=lambda mark: mark["at"]):
        if rng.random() < 0.5:
            mark["hold"] = rng.choice((0, 1, rng.randint(2, 40)))
        if mark["at"] not in heels:
            mark["frame"] = 0
            met.add("missed a mark")
            continue
        if mark.get("hold"):
            met.add("held at the last foothold" if mark["at"] == heels[-1] else "held on the way")
        if rng.random() < 0.7:
            earliest = earliest_frame(scene, mark, heels, fps)
            check_refusal(scene, mark, earliest, fps)
            slack = rng.choice((0, 0, rng.randint(1, 30), rng.randint(1, 400)))
            mark["frame"] = earliest + slack
            met.add("went flat out" if slack == 0 else "had time to spare")

    if check(scene, fps, also_on_twos=True)["got across"] and "end" in scene:
        met.add("reached an end")
    assert heels_of(scene, fps) == heels, f"the timing moved a foothold in {scene}"
    return met


# These digests are of what the program wrote before it had marks or an end.
for name, digest in (("nursery", "659cefe464c0a03b"), ("blocked", "ae9663107578c04e")):
    for scene in (example(name), example(name) | {"marks": []}):
        written = run_program(scene, 24).stdout.encode() + Path("walk.svg").read_bytes()
        assert hashlib.sha256(written).hexdigest().startswith(digest), f"the {name} example has changed"

# This one is of what it wrote before it had --twos.
written = run_program(example("cradle"), 24).stdout.encode() + Path("walk.svg").read_bytes()
assert hashlib.sha256(written).hexdigest().startswith("8d0b8feee1ec1bae"), "the cradle example has changed"

# The latest frame and the longest hold.
marks = [{"at": 68, "frame": 100000, "hold": 100000}]
run = run_program({"floor": [{"to": 92}], "marks": marks}, 24)
assert [row["frame"] for row in footfalls(run)] == ["100000", "200012"], run
assert run.returncode == 0 and ">R 200012<" in Path("walk.svg").read_text()

for fps in (12, 24, 30):
    assert check(example("cradle"), fps, also_on_twos=True)["got across"]
    assert check(example("nursery"), fps, also_on_twos=True)["got across"]

# A very slow scuff stays off the floor until its frame, and then the next step is as quick as can be.
for foot in (5, 500):
    marks = [{"at": 2, "frame": 3000}, {"at": 4, "frame": 3005}]
    styles = [{"from": 0, "style": "trudge"}]
    check({"floor": [{"to": foot + 9}], "body": {"leg": 5, "foot": foot}, "styles": styles, "marks": marks}, 24)

scene_count = int(sys.argv[1]) if len(sys.argv) > 1 else 150
met = Counter(case for seed in range(scene_count) for case in check_random(random.Random(seed)))
assert len(met) == 6 and min(met.values()) >= scene_count // 20, met
