#!/usr/bin/env python3
"""Has Chromium measure the words at a gap, which have to be in view and clear of the figure."""
import itertools
import json
import os
import subprocess
from pathlib import Path

from chromium import evaluate
from model import DEFAULT_BODY

MEASURE = """
function run() {
  const faults = [];
  for (const [index, svg] of document.querySelectorAll("svg").entries()) {
    const texts = [...svg.querySelectorAll("#gap text")];
    const parts = [...svg.querySelectorAll("#jester :is(path, circle, polyline)")];
    const frames = svg.querySelector("[values]").getAttribute("values").split(";").length;
    svg.pauseAnimations();
    for (let frame = 0; frame < frames; frame++) {
      svg.setCurrentTime(frame / fps);
      const front = Math.max(...parts.map(part => {
        const halfStroke = part.getAttribute("stroke-width") / 2 * svg.getCTM().a;
        return part.getBoundingClientRect().right + halfStroke;
      }));
      if (texts.some(text => text.getBoundingClientRect().left < front)) faults.push([index, "covered"]);
    }

    const view = svg.getBoundingClientRect();
    if (texts.length != 5) faults.push([index, "missing"]);
    for (const box of texts.map(text => text.getBoundingClientRect())) {
      if (box.right > view.right || box.top < view.top) faults.push([index, "out of view"]);
    }
  }
  return faults;
}
"""

FPS = 12
NAMES = ("doll", "THE WOODEN MAMMOTH " * 4, "積み木" * 20)


def blocked_at_the_end(body, style, name, length):
    """The gap is at the far wall, where the view has the least space for it."""
    toes = length - 4
    return {
        "floor": [{"to": toes}, {"to": length, "height": 1}],
        "forbidden": [{"name": name, "from": toes, "to": length}] * 2,
        "body": body,
        "styles": [{"from": 0, "style": style}],
        "start": max(toes - body["foot"] - body["leg"], 0),
    }


bodies = [DEFAULT_BODY] + [dict(zip(DEFAULT_BODY, parts)) for parts in itertools.product((10, 500), repeat=5)]
cases = list(itertools.product(bodies, ("stride", "trudge", "tiptoe"), (520, 9000)))
scenes = [blocked_at_the_end(body, style, NAMES[i // 6 % 3], length) for i, (body, style, length) in enumerate(cases)]
scenes += [blocked_at_the_end(DEFAULT_BODY, "stride", name, length) for name in NAMES for length in (100, 400, 2000)]

pictures = []
for scene in scenes:
    Path("scene.json").write_text(json.dumps(scene))
    command = [os.environ["PROGRAM"], "scene.json", "-o", "walk.svg", "--fps", str(FPS)]
    assert subprocess.run(command, capture_output=True).returncode == 1
    pictures.append(Path("walk.svg").read_text())

faults = evaluate(f"const fps = {FPS};{MEASURE}", "".join(pictures))
assert not faults, f"the words are {faults[0][1]} in {json.dumps(scenes[faults[0][0]])}"
