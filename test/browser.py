#!/usr/bin/env python3
"""Opens the picture in Chromium, and goes to each listed footfall as a frame grabber would."""
import csv
import json
import os
import re
import shutil
import subprocess
import sys
from pathlib import Path

NURSERY = Path(__file__).resolve().parent.parent / "examples" / "nursery.json"

# Replaces the page with the times at which the shoe isn't where the listed frame has it.
SEEK = """
function seek() {
  const svg = document.querySelector("svg"), missed = [];
  svg.pauseAnimations();
  for (const row of rows) {
    const shoe = svg.getElementById(`${row.foot}-shoe`).firstElementChild;
    const frames = shoe.firstElementChild.getAttribute("values").split(";");
    const [x, y] = frames[row.frame].split(" ").map(Number);
    for (const time of [row.frame / fps, Number(row.seconds)]) {
      svg.setCurrentTime(time);
      const shown = shoe.transform.animVal.getItem(0).matrix;
      if (Math.hypot(shown.e - x, shown.f - y) > 0.01) missed.push(time);
    }
  }
  document.body.textContent = JSON.stringify(missed);
}

// The picture's clock only starts after the load event.
onload = () => setTimeout(seek, 50);
"""

chromium = shutil.which("chromium")
if not chromium:
    Path(os.environ["SKIP_FILE"]).write_text("Chromium isn't installed")
    sys.exit()


def output(*command):
    return subprocess.run(command, capture_output=True, text=True, check=True, timeout=120).stdout


for fps in (24, 25, 120):
    listed = output(os.environ["PROGRAM"], NURSERY, "-o", "walk.svg", "--fps", str(fps))
    rows = list(csv.DictReader(listed.splitlines()))
    script = f"const fps = {fps}, rows = {json.dumps(rows)};{SEEK}"
    Path("page.html").write_text(f"<script>{script}</script>{Path('walk.svg').read_text()}")
    page = output(
        chromium, "--headless", "--no-sandbox", "--disable-gpu", "--disable-background-networking",
        "--user-data-dir=profile", "--virtual-time-budget=2000", "--dump-dom", "page.html",
    )
    missed = json.loads(re.search(r"<body>(\[.*\])</body>", page)[1])
    assert rows and not missed, f"at {fps} fps, the listed frame isn't showing at {missed}"
