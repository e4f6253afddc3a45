#!/usr/bin/env python3
"""Checks that every shape of the jester is in view on every frame, for odd bodies on steep stairs.

An argument sets how many random scenes are tried.
"""
import itertools
import json
import random
import sys
from xml.etree import ElementTree

from helpers.figure import figure_boxes
from helpers.model import DEFAULT_BODY
from helpers.program import example, run_program
from helpers.scenes import STYLES, extreme_bodies
from helpers.svg import joints, numbers


def check(scene, fps):
    run = run_program(scene, fps)
    assert run.returncode in (0, 1), run
    svg = ElementTree.parse("walk.svg").getroot()
    _, _, width, height = numbers(svg.get("viewBox"))
    for frame, ([shift], box) in enumerate(zip(joints(svg, "camera"), figure_boxes(svg), strict=True)):
        left, top = -shift.real, -shift.imag
        spare = {
            "left": box.left - left,
            "right": left + width - box.right,
            "bottom": box.bottom - (top - height),
            "top": top - box.top,
        }
        edge = min(spare, key=spare.get)
        assert spare[edge] > 0, f"the {edge} edge cuts frame {frame} at {fps} fps, in {json.dumps(scene)}"


def stairs(body, style, run_up, treads):
    """Each tread is (length, rise), and the room ends with the last."""
    floor = [{"to": body["foot"] + run_up, "height": 0}]
    for length, rise in treads:
        floor.append({"to": floor[-1]["to"] + length, "height": floor[-1]["height"] + rise})
    return {"floor": floor, "body": body, "styles": [{"from": 0, "style": style}]}


def random_stairs(rng):
    """The figure is mostly leg, but may have one other large part."""
    leg = rng.choice((500, rng.randint(100, 500)))
    body = {part: rng.randint(5, 20) for part in DEFAULT_BODY} | {"leg": leg}
    body[rng.choice(list(DEFAULT_BODY))] = rng.choice((5, rng.randint(5, 500)))
    leg, foot, treads, way = body["leg"], body["foot"], [], rng.choice((-1, 1))
    for _ in range(rng.randint(1, 6)):
        way *= rng.choice((1, 1, 1, -1))
        treads.append((foot + rng.choice((0, rng.randint(0, leg))), way * rng.choice((leg // 2, rng.randint(0, leg // 2)))))
    return stairs(body, rng.choice(STYLES), rng.choice((0, leg, 5 * leg)), treads)


for name in ("nursery", "blocked", "cradle"):
    check(example(name), 24)

# The steepest and shortest stairs, at the far wall of a room that's too long to show whole.
for body, style, way in itertools.product(extreme_bodies(5), STYLES, (-1, 1)):
    scene = stairs(body, style, 9000, [(body["foot"], way * (body["leg"] // 2))] * 3)
    check(scene | {"start": 9000 - 2 * body["leg"]}, 12)

for seed in range(int(sys.argv[1]) if len(sys.argv) > 1 else 200):
    rng = random.Random(seed)
    check(random_stairs(rng), rng.choice((1, 12, 24)))
