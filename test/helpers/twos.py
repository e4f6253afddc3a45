"""Checks a run with --twos against the same run without it."""
import re
from xml.etree import ElementTree

from helpers.drawing import check_drawing

VALUES = re.compile(r' values="([^"]*)"')


def drawings(picture):
    """All that moves, on each frame."""
    return list(zip(*(values.split(";") for values in VALUES.findall(picture)), strict=True))


def exposures(length, holds):
    """(first frame, frames) for each drawing. `holds` has the hold, or 0, at each footfall's frame."""
    starts = [0, *holds]
    for start, end in zip(starts, starts[1:] + [length]):
        pairs, odd = [2] * ((end - start) // 2), [1] * ((end - start) % 2)
        for frames in odd + pairs if holds.get(start) else pairs + odd:
            yield start, frames
            start += frames


def check_twos(model, ones, twos, fps, listed, gap):
    assert VALUES.sub("", twos) == VALUES.sub("", ones), "more than the drawings' timing has changed"
    holds = {frame: model.marks.get(heel, {}).get("hold", 0) for frame, _, heel in listed[:-1]}
    holds |= {frame: 0 for frame, _, _ in listed[-1:]}  # The closing step has no mark of its own.
    due = drawings(ones)
    expected = [due[first] for first, frames in exposures(len(due), holds) for _ in range(frames)]
    assert drawings(twos) == expected, "the wrong drawing is shown"

    # The picture's own rules still hold, such as that the feet land on their listed frames.
    check_drawing(model, ElementTree.fromstring(twos), fps, listed, gap)
