"""Measures the jester from the shapes in a saved SVG. As in the file, y points down."""
import cmath
import math
import re
from collections import namedtuple
from functools import lru_cache

Box = namedtuple("Box", "left top right bottom")
POINTS_IN = {"M": 1, "L": 1, "T": 1, "Q": 2, "C": 3}


def numbers(text):
    return [float(number) for number in re.findall(r"-?(?:\d+\.?\d*|\.\d+)(?:e-?\d+)?", text)]


def pairs(values):
    return [complex(x, y) for x, y in zip(values[::2], values[1::2])]


def on_curve(controls, share):
    while len(controls) > 1:
        controls = [a + (b - a) * share for a, b in zip(controls, controls[1:])]
    return controls[0]


@lru_cache
def along_path(path):
    """A path's corners, and some points along each of its curves."""
    found, at, handle = [], 0j, 0j
    for command, text in re.findall(r"([A-Za-z])([^A-Za-z]+)", path):
        kind, values = command.upper(), numbers(text)
        if kind in "HV":
            rest = at if command.isupper() else 0j
            kind, values = "L", [values[0], rest.imag] if kind == "H" else [rest.real, values[0]]
        given = pairs(values)
        for first in range(0, len(given), POINTS_IN[kind]):
            controls = [point + (at if command.islower() else 0) for point in given[first:first + POINTS_IN[kind]]]
            controls = [at] + ([2 * at - handle] if kind == "T" else []) + controls
            found += [on_curve(controls, step / 4) for step in ((4,) if kind in "ML" else (1, 2, 3, 4))]
            handle, at = controls[-2:]
    return found


def own_points(shape):
    if shape.tag.endswith("path"):
        return along_path(shape.get("d"))
    if shape.tag.endswith(("circle", "ellipse")):
        x, y = (float(shape.get(name, 0)) for name in ("cx", "cy"))
        across, up = (float(shape.get(name, shape.get("r"))) for name in ("rx", "ry"))
        return [complex(x + across * math.cos(turn * math.pi / 6), y + up * math.sin(turn * math.pi / 6)) for turn in range(12)]
    return []


def transformed(points, kind, values):
    if kind == "translate":
        [shift] = pairs(values)
        return [point + shift for point in points]
    if kind == "rotate":
        turn = cmath.rect(1, math.radians(values[0]))
        return [point * turn for point in points]
    assert kind == "scale"
    return [complex(point.real * values[0], point.imag * values[1]) for point in points]


def tracer(element):
    """A function from a frame to points all around this element."""
    animation = element.find("*[@values]")
    frames = None if animation is None else animation.get("values").split(";")
    if element.tag.endswith("polyline"):
        tips = [float(element.get("stroke-width")) / 2 * way for way in (1, -1, 1j, -1j)]
        return lambda frame: [joint + tip for joint in pairs(numbers(frames[frame])) for tip in tips]

    own, children = own_points(element), [tracer(child) for child in element if child is not animation]
    kind, _, fixed = element.get("transform", "translate(0 0)").partition("(")

    def trace(frame):
        points = own + [point for child in children for point in child(frame)]
        return transformed(points, kind, numbers(frames[frame] if frames else fixed))

    if element.find(".//*[@values]") is None:
        still = trace(0)
        return lambda frame: still
    return trace


def figure_boxes(svg):
    """The box around all of the jester on each frame, in the room's coordinates."""
    jester = svg.find(".//*[@id='jester']")
    trace = tracer(jester)
    for frame in range(jester.find(".//*[@values]").get("values").count(";") + 1):
        points = trace(frame)
        xs, ys = [point.real for point in points], [point.imag for point in points]
        yield Box(min(xs), min(ys), max(xs), max(ys))
