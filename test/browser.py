#!/usr/bin/env python3
"""Opens the picture in Chromium, and goes to each listed footfall as a frame grabber would."""
import json
import os
import subprocess
from pathlib import Path

from helpers.chromium import evaluate
from helpers.program import EXAMPLES, footfalls

# Returns the times at which the shoe isn't where the listed frame has it.
SEEK = """
function run() {
  const svg = document.querySelector("svg"), missed = [];
  svg.pauseAnimations();
  for (const row of rows) {
    const shoe = svg.getElementById(`${row.foot}-shoe`).firstElementChild;
    const frames = shoe.firstElementChild.getAttribute("values").split(";");
    const [x, y] = frames[row.frame].split(" ").map(Number);
    for (const time of [row.frame / fps, Number(row.seconds)]) {
      svg.setCurrentTime(time);
      const shown = shoe.transform.animVal.getItem(0).matrix;
      if (Math.hypot(shown.e - x, shown.f - y) > 0.01) missed.push(time);
    }
  }
  return missed;
}
"""

for name, fps, *options in (("nursery", 24), ("nursery", 25), ("nursery", 120), ("cradle", 24), ("nursery", 25, "--twos")):
    command = [os.environ["PROGRAM"], EXAMPLES / f"{name}.json", "-o", "walk.svg", "--fps", str(fps), *options]
    rows = footfalls(subprocess.run(command, capture_output=True, text=True, check=True, timeout=120))
    missed = evaluate(f"const fps = {fps}, rows = {json.dumps(rows)};{SEEK}", Path("walk.svg").read_text())
    assert rows and not missed, f"in {name} at {fps} fps, the listed frame isn't showing at {missed}"
