"""Random scenes with marks and an end, for directed.py and twos.py."""
import bisect
import copy
from collections import namedtuple

from helpers.model import Model
from helpers.program import footfalls, run_program
from helpers.scenes import random_fps, random_scene

# `heels` are the footfalls before any mark had a frame or a hold, and `met` has the notable cases.
Directed = namedtuple("Directed", "scene fps heels too_early met")

# A scene in which the mark at this index is due one frame before the earliest that would do.
TooEarly = namedtuple("TooEarly", "scene index earliest")


def heels_of(scene, fps):
    return [int(row["x"]) for row in footfalls(run_program(scene, fps))]


def place_marks(rng, scene):
    model = Model(scene)
    footholds = list(filter(model.is_foothold, range(model.start, model.length)))
    if rng.random() < 0.5:
        scene["end"] = rng.choice(footholds[len(footholds) // 2:])
    places = [x for x in footholds[1:] if x <= scene.get("end", x)]
    chosen = set(rng.sample(places, min(rng.randint(1, 4), len(places))))
    if rng.random() < 0.3:
        chosen.update(places[-1:])
    scene["marks"] = [{"at": x} for x in rng.sample(sorted(chosen), len(chosen))]


def earliest_frame(scene, mark, heels, fps):
    """Tries frames on the model, to find the first that it accepts."""
    model = Model(scene)

    def would_do(frame):
        model.marks[mark["at"]] = mark | {"frame": frame}
        return model.footfall_frames(heels, fps) is not None

    return bisect.bisect_left(range(100001), True, key=would_do)


def random_directed(rng):
    scene, fps = random_scene(rng), random_fps(rng)
    place_marks(rng, scene)
    heels, too_early, met = heels_of(scene, fps), [], set()
    for mark in sorted(scene["marks"], key=lambda mark: mark["at"]):
        if rng.random() < 0.5:
            mark["hold"] = rng.choice((0, 1, rng.randint(2, 40)))
        if mark["at"] not in heels:
            mark["frame"] = 0
            met.add("missed a mark")
            continue
        if mark.get("hold"):
            met.add("held at the last foothold" if mark["at"] == heels[-1] else "held on the way")
        if rng.random() < 0.7:
            earliest = earliest_frame(scene, mark, heels, fps)
            mark["frame"] = earliest - 1
            too_early.append(TooEarly(copy.deepcopy(scene), scene["marks"].index(mark), earliest))
            slack = rng.choice((0, 0, rng.randint(1, 30), rng.randint(1, 400)))
            mark["frame"] = earliest + slack
            met.add("went flat out" if slack == 0 else "had time to spare")
    return Directed(scene, fps, heels, too_early, met)
