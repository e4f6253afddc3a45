#!/usr/bin/env python3
"""Sends the outputs through real links, redirections and pipes."""
import os
import subprocess
from pathlib import Path

SCENE = '{"floor": [{"to": 100}]}'


def shell(command):
    run = subprocess.run(["bash", "-c", command], capture_output=True, text=True)
    return run.returncode, run.stdout


Path("scene").write_text(SCENE)
_, LIST = shell('"$PROGRAM" scene -o picture')
PICTURE = Path("picture").read_text()

os.symlink("new.svg", "latest")
cases = {
    '"$PROGRAM" scene -o new.svg --footfalls latest': (2, ""),
    '"$PROGRAM" scene -o both > both': (2, ""),
    '"$PROGRAM" scene -o /dev/stdout': (2, ""),
    '"$PROGRAM" scene -o >(cat) --footfalls list': (0, PICTURE),
    '"$PROGRAM" <(cat scene) -o picture': (0, LIST),
}
wrong = [command for command, expected in cases.items() if shell(command) != expected]
assert not wrong, wrong
