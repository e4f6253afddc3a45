"""A plain version of the README's rules, which works from the scene file alone."""
import re

DEFAULT_BODY = {"leg": 80, "foot": 24, "torso": 50, "arm": 56, "head": 30}
OTHER_NAMES = {"walk": "stride", "sneak": "tiptoe"}


def floor_heights(scene):
    heights = []
    for section in scene["floor"]:
        start, bottom = len(heights), heights[-1] if heights else 0
        steps = section.get("steps", 1)
        for step in range(1, steps + 1):
            edge = start + (section["to"] - start) * step // steps
            rise = int((section.get("height", 0) - bottom) * step / steps)
            heights += [bottom + rise] * (edge - len(heights))
    return heights


class Model:
    def __init__(self, scene):
        body = DEFAULT_BODY | scene.get("body", {})
        self.leg, self.foot, self.arm = body["leg"], body["foot"], body["arm"]
        self.start = scene.get("start", 0)
        self.styles = sorted((change["from"], change["style"]) for change in scene.get("styles", []))
        self.heights = floor_heights(scene)
        self.length = len(self.heights)
        self.spots = scene.get("forbidden", [])
        self.forbidden = {x for spot in self.spots for x in range(spot["from"], spot["to"])}
        self.toys = []  # (from, to, bottom, top)
        self.tops = list(self.heights)
        for spot in self.spots:
            if spot.get("height", 0) > 0:
                bottom = max(self.heights[spot["from"]:spot["to"]])
                self.toys.append((spot["from"], spot["to"], bottom, bottom + spot["height"]))
                for x in range(spot["from"], spot["to"]):
                    self.tops[x] = max(self.tops[x], bottom + spot["height"])

    def style_at(self, heel):
        names = ["stride"] + [name for x, name in self.styles if x <= heel]
        return OTHER_NAMES.get(names[-1], names[-1])

    def is_foothold(self, heel):
        toe = heel + self.foot
        return (
            0 <= heel and toe <= self.length
            and self.forbidden.isdisjoint(range(heel, toe))
            and len(set(self.heights[heel:toe])) == 1
        )

    def can_step(self, origin, heel):
        low, high = sorted((self.heights[origin], self.heights[heel]))
        return (
            origin < heel
            and 5 * (heel - origin + high - low) <= 6 * self.leg
            and 2 * (max(self.tops[origin:heel + self.foot]) - low) <= self.leg
        )

    def furthest(self):
        reached = [self.start]
        for heel in filter(self.is_foothold, range(self.start + 1, self.length)):
            # No step is as long as two legs, so older footholds needn't be tried.
            if any(self.can_step(origin, heel) for origin in reversed(reached[-2 * self.leg:])):
                reached.append(heel)
        return reached[-1]

    def gap_after(self, heel):
        """(from, to), or None if the toes are at the floor's end."""
        if heel + self.foot == self.length:
            return None
        ahead = filter(self.is_foothold, range(heel + 1, self.length))
        return heel + self.foot, next(ahead, self.length)

    def in_the_way(self, toes):
        """The lines that follow a gap's first, without "footsteps: "."""
        edges = [x for x in range(1, self.length) if self.heights[x] != self.heights[x - 1]]
        tread_ends = dict(zip(edges, edges[1:] + [self.length]))
        things, has_tread = [], False
        for x in range(toes, toes + 12 * self.leg // 10):
            for index, spot in enumerate(self.spots):
                if spot["from"] == x:
                    name = re.sub(r"[\x00-\x1f\x85\u2028]", "\ufffd", spot.get("name") or f"forbidden[{index}]")
                    things.append(f"{name} from {x} to {spot['to']}")
            if x in tread_ends and tread_ends[x] - x < self.foot and not has_tread:
                things.append(f"tread from {x} to {tread_ends[x]}, shorter than the foot of {self.foot}")
                has_tread = True
        return [f"in the way: {thing}" for thing in things]
