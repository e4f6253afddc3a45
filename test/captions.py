#!/usr/bin/env python3
"""Has Chromium measure the words at a gap, which have to be in view and clear of the figure."""
import itertools
import json
from pathlib import Path

from checks import run_program
from chromium import evaluate
from model import DEFAULT_BODY

MEASURE = """
function run() {
  const faults = [];
  for (const [index, svg] of document.querySelectorAll("svg").entries()) {
    const texts = [...svg.querySelectorAll("#gap text")];
    const parts = [...svg.querySelectorAll("#jester :is(path, circle, polyline)")];
    const frames = svg.querySelector("[values]").getAttribute("values").split(";").length;
    svg.pauseAnimations();
    for (let frame = 0; frame < frames; frame++) {
      svg.setCurrentTime(frame / films[index].fps);
      const front = Math.max(...parts.map(part => {
        const halfStroke = part.getAttribute("stroke-width") / 2 * svg.getCTM().a;
        return part.getBoundingClientRect().right + halfStroke;
      }));
      if (texts.some(text => text.getBoundingClientRect().left < front)) faults.push([index, "covered"]);
    }

    const view = svg.getBoundingClientRect();
    if (texts.length != films[index].texts) faults.push([index, "missing"]);
    for (const box of texts.map(text => text.getBoundingClientRect())) {
      if (box.right > view.right || box.top < view.top) faults.push([index, "out of view"]);
    }
  }
  return faults;
}
"""

FPS = 12
NAMES = ("doll", "THE WOODEN MAMMOTH " * 4, "積み木" * 20)


def blocked_at_the_end(body, style, name, length):
    """The gap is at the far wall, where the view has the least space for it."""
    toes = length - 4
    return {
        "floor": [{"to": toes}, {"to": length, "height": 1}],
        "forbidden": [{"name": name, "from": toes, "to": length}] * 2,
        "body": body,
        "styles": [{"from": 0, "style": style}],
        "start": max(toes - body["foot"] - body["leg"], 0),
    }


bodies = [DEFAULT_BODY] + [dict(zip(DEFAULT_BODY, parts)) for parts in itertools.product((10, 500), repeat=5)]
cases = list(itertools.product(bodies, ("stride", "trudge", "tiptoe"), (520, 9000)))
scenes = [blocked_at_the_end(body, style, NAMES[i // 6 % 3], length) for i, (body, style, length) in enumerate(cases)]
scenes += [blocked_at_the_end(DEFAULT_BODY, "stride", name, length) for name in NAMES for length in (100, 400, 2000)]


# At a bare wall, this hat once covered the reason.
BIG_HAT = {
    "floor": [{"to": 200}, {"to": 400, "height": 60}],
    "body": {"head": 60},
    "styles": [{"from": 0, "style": "trudge"}],
}
runs = [(BIG_HAT, 24)] + [(scene, FPS) for scene in scenes]

pictures, films = [], []
for scene, fps in runs:
    run = run_program(scene, fps)
    assert run.returncode == 1, run
    pictures.append(Path("walk.svg").read_text())
    films.append({"fps": fps, "texts": 5 if "forbidden" in scene else 2})

faults = evaluate(f"const films = {json.dumps(films)};{MEASURE}", "".join(pictures))
assert not faults, f"the words are {faults[0][1]} in {json.dumps(runs[faults[0][0]])}"
