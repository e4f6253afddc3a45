"""Measures the jester from the shapes in a saved SVG."""
import math
from collections import namedtuple
from functools import lru_cache

from helpers.svg import by_id, clockwise, frames_of, numbers, points, segments

Box = namedtuple("Box", "left right bottom top")


def on_curve(controls, share):
    while len(controls) > 1:
        controls = [a + (b - a) * share for a, b in zip(controls, controls[1:])]
    return controls[0]


@lru_cache
def along_path(path):
    """A path's corners, and some points along each of its curves."""
    return [
        on_curve(controls, share)
        for _, controls in segments(path)
        for share in ((0.25, 0.5, 0.75, 1) if len(controls) > 2 else (1,))
    ]


def own_points(shape):
    if shape.tag.endswith("path"):
        return along_path(shape.get("d"))
    if shape.tag.endswith(("circle", "ellipse")):
        [center] = points([float(shape.get(name, 0)) for name in ("cx", "cy")])
        across, up = (float(shape.get(name, shape.get("r"))) for name in ("rx", "ry"))
        angles = [hour * math.pi / 6 for hour in range(12)]
        return [center + complex(across * math.cos(angle), up * math.sin(angle)) for angle in angles]
    return []


def transformed(outline, kind, values):
    if kind == "translate":
        [shift] = points(values)
        return [point + shift for point in outline]
    if kind == "rotate":
        turn = clockwise(values[0])
        return [point * turn for point in outline]
    assert kind == "scale"
    return [complex(point.real * values[0], point.imag * values[1]) for point in outline]


def tracer(element):
    """A function from a frame to points all around this element."""
    animation = element.find("*[@values]")
    frames = None if animation is None else frames_of(animation)
    if element.tag.endswith("polyline"):
        tips = [float(element.get("stroke-width")) / 2 * way for way in (1, -1, 1j, -1j)]
        return lambda frame: [joint + tip for joint in points(frames[frame]) for tip in tips]

    own, children = own_points(element), [tracer(child) for child in element if child is not animation]
    kind, _, fixed = element.get("transform", "translate(0 0)").partition("(")

    def trace(frame):
        outline = own + [point for child in children for point in child(frame)]
        return transformed(outline, kind, frames[frame] if frames else numbers(fixed))

    if element.find(".//*[@values]") is None:
        still = trace(0)
        return lambda frame: still
    return trace


def figure_boxes(svg):
    """The box around all of the jester on each frame, in the room's coordinates."""
    jester = by_id(svg, "jester")
    trace = tracer(jester)
    for frame in range(len(frames_of(jester.find(".//*[@values]")))):
        outline = trace(frame)
        xs, heights = [point.real for point in outline], [point.imag for point in outline]
        yield Box(min(xs), max(xs), min(heights), max(heights))
