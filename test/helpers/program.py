"""Runs the built program in the script's own folder, where it writes walk.svg."""
import csv
import json
import os
import subprocess
import sys
from contextlib import contextmanager
from pathlib import Path

EXAMPLES = Path(__file__).resolve().parents[2] / "examples"


def example(name):
    return json.loads((EXAMPLES / f"{name}.json").read_text())


def run_program(scene, fps, *options):
    Path("scene.json").write_text(json.dumps(scene))
    Path("walk.svg").unlink(missing_ok=True)
    command = [os.environ["PROGRAM"], "scene.json", "-o", "walk.svg", "--fps", str(fps), *options]
    return subprocess.run(command, capture_output=True, text=True)


def footfalls(run):
    """The rows of the list that a run printed."""
    return list(csv.DictReader(run.stdout.splitlines()))


def landings(rows):
    """(frame, foot, heel) for each row."""
    return [(int(row["frame"]), row["foot"], int(row["x"])) for row in rows]


@contextmanager
def shown_on_failure(scene, fps):
    try:
        yield
    except Exception:
        print(f"At {fps} fps, in {json.dumps(scene):.2000}", file=sys.stderr)
        raise
