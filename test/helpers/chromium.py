"""Runs a script on some pictures in Chromium. Without Chromium, importing this skips the test."""
import json
import os
import re
import shutil
import subprocess
import sys
from pathlib import Path

CHROMIUM = shutil.which("chromium")
if not CHROMIUM:
    Path(os.environ["SKIP_FILE"]).write_text("Chromium isn't installed")
    sys.exit()

# A picture's clock only starts after the load event.
START = "onload = () => setTimeout(() => document.body.textContent = JSON.stringify(run()), 50);"


def evaluate(script, pictures):
    """The list that the script's function `run` returns."""
    Path("page.html").write_text(f'<meta charset="utf-8"><script>{script}{START}</script>{pictures}')
    command = [
        CHROMIUM, "--headless", "--no-sandbox", "--disable-gpu", "--disable-background-networking",
        "--user-data-dir=profile", "--virtual-time-budget=2000", "--dump-dom", "page.html",
    ]
    page = subprocess.run(command, capture_output=True, text=True, check=True, timeout=120).stdout
    return json.loads(re.search(r"<body>(\[.*\])</body>", page)[1])
