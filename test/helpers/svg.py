"""Reads the numbers, paths and animations in a saved SVG.

A point is x + height * 1j. Its height goes up, as in a scene, though the file's y goes down.
"""
import cmath
import math
import re
from collections import namedtuple
from functools import lru_cache

SVG = "{http://www.w3.org/2000/svg}"

# `controls` run from where the segment begins to where it ends, and a curve has more in between.
Segment = namedtuple("Segment", "command controls")
NUMBERS_IN = {"M": 2, "L": 2, "H": 1, "V": 1, "T": 2, "Q": 4, "C": 6}


def numbers(text):
    """As in SVG, a sign or a second point begins a new number, so ".8.8" is two."""
    return [float(number) for number in re.findall(r"-?(?:\d+\.?\d*|\.\d+)(?:e-?\d+)?", text)]


def points(values):
    return [complex(x, -y) for x, y in zip(values[::2], values[1::2])]


def clockwise(degrees):
    """Multiplying a point by this turns it as `rotate` does."""
    return cmath.rect(1, math.radians(-degrees))


def by_id(svg, name):
    return svg.find(f".//*[@id='{name}']")


def frames_of(animation):
    """Its numbers on each frame."""
    return [list(map(float, frame.split())) for frame in animation.get("values").split(";")]


def animations(element):
    """The numbers of each animation inside this element, frame by frame."""
    return map(frames_of, element.iterfind(".//*[@values]"))


@lru_cache(maxsize=5)
def joints(svg, name):
    """The points of the first animation inside the element with this id, frame by frame."""
    return [points(frame) for frame in next(animations(by_id(svg, name)))]


def segments(path):
    """Each move, line and curve in a path's `d`, with its command in capitals."""
    at = start = handle = 0j
    for letter, text in re.findall(r"([A-Za-z])([^A-Za-z]*)", path):
        command, values = letter.upper(), numbers(text)
        if command == "Z":
            yield Segment(command, [at, start])
            at = start
            continue
        for first in range(0, len(values), NUMBERS_IN[command]):
            given = values[first:first + NUMBERS_IN[command]]
            origin = at if letter.islower() else 0j
            if command == "H":
                controls = [at, complex(origin.real + given[0], at.imag)]
            elif command == "V":
                controls = [at, complex(at.real, origin.imag - given[0])]
            else:
                mirrored = [2 * at - handle] if command == "T" else []
                controls = [at] + mirrored + [origin + point for point in points(given)]
            yield Segment(command, controls)
            handle, at = controls[-2:]
            if command == "M" and first == 0:
                start = at
