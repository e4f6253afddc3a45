#!/usr/bin/env python3
"""Runs the built program, and checks the rules against the files that it writes."""
import csv
import json
import math
import os
import subprocess
from pathlib import Path
from xml.etree import ElementTree

EXAMPLES = Path(__file__).resolve().parent.parent / "examples"
SVG = "{http://www.w3.org/2000/svg}"
BALL_SHARE = 0.66
ROUNDING = 0.03


def floor_heights(scene):
    heights = []
    for section in scene["floor"]:
        start, bottom = len(heights), heights[-1] if heights else 0
        steps = section.get("steps", 1)
        for step in range(1, steps + 1):
            edge = start + (section["to"] - start) * step // steps
            rise = int((section.get("height", 0) - bottom) * step / steps)
            heights += [bottom + rise] * (edge - len(heights))
    return heights


def drawn_footholds(svg, side, foot, heights):
    """For each frame, the heel's foothold if the drawn shoe touches the floor, or else None."""
    shoe = svg.find(f".//*[@id='{side}-shoe']")
    animations = list(shoe.iter(SVG + "animateTransform"))
    balls, pitches = (animation.get("values").split(";") for animation in animations[:2])
    footholds = []
    for ball, pitch in zip(balls, pitches):
        x, y = map(float, ball.split())
        toes_up = math.radians(max(-float(pitch), 0))
        heel = x - foot * BALL_SHARE * math.cos(toes_up)
        height = -y - foot * BALL_SHARE * math.sin(toes_up)
        is_down = abs(height - heights[round(heel)]) < ROUNDING
        footholds.append(round(heel) if is_down else None)
    return footholds


def check(path, exit_code):
    command = [os.environ["PROGRAM"], str(path), "-o", "walk.svg"]
    run = subprocess.run(command, capture_output=True, text=True)
    assert run.returncode == exit_code, run.stderr
    scene = json.loads(Path(path).read_text())
    svg = ElementTree.parse("walk.svg").getroot()
    heights = floor_heights(scene)
    foot = scene.get("body", {}).get("foot", 24)
    forbidden = {x for spot in scene["forbidden"] for x in range(spot["from"], spot["to"])}
    rows = csv.DictReader(run.stdout.splitlines())
    listed = [(int(row["frame"]), row["foot"], int(row["x"])) for row in rows]

    for index, (_, side, heel) in enumerate(listed):
        assert side == ("left", "right")[index % 2], f"footfall {index} is out of turn"
        assert forbidden.isdisjoint(range(heel, heel + foot)), f"a foot is on a spot at {heel}"
        assert len(set(heights[heel:heel + foot])) == 1, f"a foot straddles an edge at {heel}"

    drawn = {side: drawn_footholds(svg, side, foot, heights) for side in ("left", "right")}
    assert (None, None) not in zip(drawn["left"], drawn["right"]), "both feet are in the air"
    landings = sorted(
        (frame, side, heels[frame])
        for side, heels in drawn.items()
        for frame in range(1, len(heels))
        if heels[frame] not in (None, heels[frame - 1])
    )
    assert landings == listed, "the picture and the list disagree"

    got_across = listed[-1][2] + foot == len(heights)
    assert got_across == (exit_code == 0) == (svg.find(".//*[@id='gap']") is None)


check(EXAMPLES / "nursery.json", exit_code=0)
check(EXAMPLES / "blocked.json", exit_code=1)

# The longest room there can be, with clutter and changes of style all along it.
Path("longest.json").write_text(json.dumps({
    "floor": [
        {"to": end, "height": 80 * (end // 5000 % 2), "steps": 5} for end in range(5000, 100001, 5000)
    ],
    "forbidden": [{"from": x, "to": x + 20, "height": x % 23} for x in range(100, 99900, 110)],
    "styles": [
        {"from": x, "style": ("stride", "trudge", "tiptoe")[x % 3]} for x in range(0, 100000, 700)
    ],
}))
check("longest.json", exit_code=0)
