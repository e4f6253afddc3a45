"""A plain version of the README's rules, which works from the scene file alone."""
import math
import re
from fractions import Fraction

DEFAULT_BODY = {"leg": 80, "foot": 24, "torso": 50, "arm": 56, "head": 30}
OTHER_NAMES = {"walk": "stride", "sneak": "tiptoe"}
PAUSE_AND_SWING_MS = {"stride": (80, 420), "trudge": (290, 500), "tiptoe": (250, 670)}


def to_frames(ms, fps):
    return (ms * fps + 500) // 1000


def floor_heights(scene):
    heights = []
    for section in scene["floor"]:
        start, bottom = len(heights), heights[-1] if heights else 0
        steps = section.get("steps", 1)
        for step in range(1, steps + 1):
            edge = start + (section["to"] - start) * step // steps
            rise = int((section.get("height", 0) - bottom) * step / steps)
            heights += [bottom + rise] * (edge - len(heights))
    return heights


class Model:
    def __init__(self, scene):
        body = DEFAULT_BODY | scene.get("body", {})
        self.leg, self.foot, self.arm = body["leg"], body["foot"], body["arm"]
        self.start = scene.get("start", 0)
        self.styles = sorted((change["from"], change["style"]) for change in scene.get("styles", []))
        self.heights = floor_heights(scene)
        self.length = len(self.heights)
        self.end = scene.get("end")
        self.finish = scene.get("end", self.length - self.foot)
        self.marks = {mark["at"]: mark for mark in scene.get("marks", [])}
        self.spots = scene.get("forbidden", [])
        self.forbidden = {x for spot in self.spots for x in range(spot["from"], spot["to"])}
        self.toys = []  # (from, to, bottom, top)
        self.tops = list(self.heights)
        for spot in self.spots:
            if spot.get("height", 0) > 0:
                bottom = max(self.heights[spot["from"]:spot["to"]])
                self.toys.append((spot["from"], spot["to"], bottom, bottom + spot["height"]))
                for x in range(spot["from"], spot["to"]):
                    self.tops[x] = max(self.tops[x], bottom + spot["height"])

    def style_at(self, heel):
        names = ["stride"] + [name for x, name in self.styles if x <= heel]
        return OTHER_NAMES.get(names[-1], names[-1])

    def is_foothold(self, heel):
        toe = heel + self.foot
        return (
            0 <= heel and toe <= self.length
            and self.forbidden.isdisjoint(range(heel, toe))
            and len(set(self.heights[heel:toe])) == 1
        )

    def can_step(self, origin, heel):
        low, high = sorted((self.heights[origin], self.heights[heel]))
        return (
            origin < heel <= self.finish
            and 5 * (heel - origin + high - low) <= 6 * self.leg
            and 2 * (max(self.tops[origin:heel + self.foot]) - low) <= self.leg
            and self.marks.keys().isdisjoint(range(origin + 1, heel))
        )

    def furthest(self):
        reached = [self.start]
        for heel in filter(self.is_foothold, range(self.start + 1, self.length)):
            # No step is as long as two legs, so older footholds needn't be tried.
            if any(self.can_step(origin, heel) for origin in reversed(reached[-2 * self.leg:])):
                reached.append(heel)
        return reached[-1]

    def usual_lengths(self, heels, fps):
        """The frames that each step takes if it's left alone. `heels` has each footfall."""
        for origin, heel in zip([self.start] * 2 + heels, heels):
            pause, swing = PAUSE_AND_SWING_MS[self.style_at(heel)]
            hurdle = max(self.tops[origin:heel + self.foot]) - max(self.heights[origin], self.heights[heel])
            yield max(to_frames(pause, fps), 1) + max(to_frames(swing + swing * hurdle // self.leg, fps), 4)

    def footfall_frames(self, heels, fps):
        """The frame of each footfall, or None if some step's share is under five frames."""
        marks = [self.marks.get(heel, {}) for heel in heels[:-1]] + [{}]
        holds = [mark.get("hold", 0) for mark in marks]
        lengths = list(self.usual_lengths(heels, fps))
        first, began = 0, to_frames(500, fps)
        for last, mark in enumerate(marks):
            if "frame" in mark:
                pace = Fraction(mark["frame"] - began - sum(holds[first:last]), sum(lengths[first:last + 1]))
                lengths[first:last + 1] = [length * pace for length in lengths[first:last + 1]]
                first, began = last + 1, mark["frame"] + holds[last]
        if any(length < 5 for length in lengths):
            return None

        frames, time = [], to_frames(500, fps)
        for length, hold in zip(lengths, holds):
            frames.append(math.floor(time + length))
            time += length + hold
        return frames

    def gap_after(self, heel):
        """(from, to), or None if the figure got across."""
        if heel == self.finish:
            return None
        ahead = filter(self.is_foothold, range(heel + 1, self.length))
        return heel + self.foot, next(ahead, self.length)

    def in_the_way(self, toes):
        """The lines that follow a gap's first, without "footsteps: "."""
        edges = [x for x in range(1, self.length) if self.heights[x] != self.heights[x - 1]]
        tread_ends = dict(zip(edges, edges[1:] + [self.length]))
        things, has_tread = [], False
        for x in range(toes, toes + 12 * self.leg // 10):
            for index, spot in enumerate(self.spots):
                if spot["from"] == x:
                    name = re.sub(r"[\x00-\x1f\x85\u2028]", "\ufffd", spot.get("name") or f"forbidden[{index}]")
                    things.append(f"{name} from {x} to {spot['to']}")
            if x in tread_ends and tread_ends[x] - x < self.foot and not has_tread:
                things.append(f"tread from {x} to {tread_ends[x]}, shorter than the foot of {self.foot}")
                has_tread = True
        return [f"in the way: {thing}" for thing in things]

    def skipped_styles(self, heels):
        """The lines for the stretches that are passed over. `heels` has each footfall."""
        return [
            f"no heel lands in the {OTHER_NAMES.get(name, name)} from {begin} to {end}"
            for (begin, name), (end, _) in zip(self.styles, self.styles[1:])
            if heels and self.start < end <= heels[-1] and not any(begin <= heel < end for heel in heels)
        ]
