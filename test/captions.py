#!/usr/bin/env python3
"""Has Chromium measure the words at a gap, which have to be clear of the figure on every frame, and in
view from its last footfall on."""
import itertools
import json
from pathlib import Path

from helpers.chromium import evaluate
from helpers.model import DEFAULT_BODY
from helpers.program import footfalls, run_program
from helpers.scenes import STYLES, extreme_bodies

MEASURE = """
function run() {
  const faults = [];
  for (const [index, svg] of document.querySelectorAll("svg").entries()) {
    const texts = [...svg.querySelectorAll("#gap text")];
    const parts = [...svg.querySelectorAll("#jester :is(path, circle, polyline)")];
    const frames = svg.querySelector("[values]").getAttribute("values").split(";").length;
    svg.pauseAnimations();
    for (let frame = 0; frame < frames; frame++) {
      svg.setCurrentTime(frame / films[index].fps);
      const front = Math.max(...parts.map(part => {
        const halfStroke = part.getAttribute("stroke-width") / 2 * svg.getCTM().a;
        return part.getBoundingClientRect().right + halfStroke;
      }));
      if (texts.some(text => text.getBoundingClientRect().left < front)) faults.push([index, "covered"]);
      if (frame < films[index].stop) continue;

      const view = svg.getBoundingClientRect();
      for (const box of texts.map(text => text.getBoundingClientRect())) {
        if (box.right > view.right || box.top < view.top || box.bottom > view.bottom) faults.push([index, "out of view"]);
      }
    }

    if (texts.length != films[index].texts) faults.push([index, "missing"]);
  }
  return faults;
}
"""

FPS = 12
NAMES = ("doll", "THE WOODEN MAMMOTH " * 4, "積み木" * 20)
WIDE_NAMES = tuple(letters * 200 for letters in ("W", "@%&", "0", "🧸", "—"))


def blocked_at_the_end(body, style, name, length):
    """The gap is at the far wall, where the view has the least space for it."""
    toes = length - 4
    return {
        "floor": [{"to": toes}, {"to": length, "height": 1}],
        "forbidden": [{"name": name, "from": toes, "to": length}] * 2,
        "body": body,
        "styles": [{"from": 0, "style": style}],
        "start": max(toes - body["foot"] - body["leg"], 0),
    }


def at_a_bare_wall(scene):
    """The same gap, with no spot, and a tread that's long enough but out of reach."""
    toes, body = scene["floor"][0]["to"], scene["body"]
    wall = {"to": toes + body["foot"], "height": body["leg"]}
    return scene | {"floor": [{"to": toes}, wall], "forbidden": []}


def after_a_long_step(body, name):
    """The camera has furthest to catch up when the last step is as long as can be."""
    scene = blocked_at_the_end(body, "stride", name, 9000)
    heel = scene["floor"][0]["to"] - body["foot"]
    start = heel - body["leg"] * 6 // 5
    return scene | {"start": start, "forbidden": scene["forbidden"] + [{"from": start + body["foot"], "to": heel}]}


bodies = [DEFAULT_BODY] + extreme_bodies(10)
cases = list(itertools.product(bodies, STYLES, (520, 9000)))
scenes = [blocked_at_the_end(body, style, NAMES[i // 6 % 3], length) for i, (body, style, length) in enumerate(cases)]
scenes += [at_a_bare_wall(scene) for scene in scenes]
scenes += [blocked_at_the_end(DEFAULT_BODY, "stride", name, length) for name in NAMES for length in (100, 400, 2000)]
LEGGY = dict.fromkeys(DEFAULT_BODY, 5) | {"leg": 500}
scenes += [after_a_long_step(body, name) for body in (DEFAULT_BODY, LEGGY) for name in NAMES + WIDE_NAMES]


# At a bare wall, this hat would cover the reason at the usual indent.
BIG_HAT = {
    "floor": [{"to": 200}, {"to": 400, "height": 60}],
    "body": {"head": 60},
    "styles": [{"from": 0, "style": "trudge"}],
}
runs = [(BIG_HAT, 24)] + [(scene, FPS) for scene in scenes]

pictures, films = [], []
for scene, fps in runs:
    run = run_program(scene, fps)
    assert run.returncode == 1, run
    pictures.append(Path("walk.svg").read_text())
    stop = max((int(row["frame"]) for row in footfalls(run)), default=0)
    films.append({"fps": fps, "stop": stop, "texts": 5 if scene.get("forbidden") else 2})

faults = evaluate(f"const films = {json.dumps(films)};{MEASURE}", "".join(pictures))
assert not faults, f"the words are {faults[0][1]} in {json.dumps(runs[faults[0][0]])}"
