#!/usr/bin/env python3
"""Sends the outputs through real links, redirections and pipes.

However they're named, the outputs are refused if they share a file with the scene or each other,
and then nothing changes. Otherwise both arrive whole.
"""
import os
import subprocess
from itertools import product
from pathlib import Path
from tempfile import TemporaryDirectory

SCENE = '{"floor": [{"to": 100}]}'
FILES = ("scene", "old", "new", "other-new")
NAMES = ("{}", '"$PWD"/{}', "sub/../{}", "here/{}", "link-{}", "sub/chain-{}")


def shell(command, folder="."):
    run = subprocess.run(["bash", "-c", command], capture_output=True, text=True, cwd=folder)
    return run.returncode, run.stdout


def check_files(arguments, picture_file, list_file, printed_file=None):
    """Runs in a new folder, with standard output added to `printed_file` if there is one."""
    with TemporaryDirectory(dir=".") as name:
        folder = Path(name)
        (folder / "sub").mkdir()
        (folder / "here").symlink_to(".")
        for file in FILES:
            (folder / f"link-{file}").symlink_to(file)
            (folder / f"sub/chain-{file}").symlink_to(f"../link-{file}")
        expected = {"scene": SCENE, "old": ""}
        if printed_file:
            expected.setdefault(printed_file, "")
            arguments += f" >> {printed_file}"
        for file, text in expected.items():
            (folder / file).write_text(text)

        is_refused = len({"scene", picture_file, list_file}) < 3
        if not is_refused:
            expected |= {picture_file: PICTURE, list_file: LIST}
        assert shell(f'"$PROGRAM" scene {arguments}', folder) == (2 * is_refused, ""), arguments
        found = {file: (folder / file).read_text() for file in FILES if (folder / file).exists()}
        assert found == expected, arguments


Path("scene").write_text(SCENE)
_, LIST = shell('"$PROGRAM" scene -o picture')
PICTURE = Path("picture").read_text()

for a, b, name in product(FILES, FILES, NAMES):
    for other_name in NAMES:
        check_files(f"-o {name.format(a)} --footfalls {other_name.format(b)}", a, b)
    check_files(f"-o {name.format(a)}", a, b, printed_file=b)
    check_files(f"-o {name.format(a)} --footfalls /dev/stdout", a, b, printed_file=b)
    check_files(f"-o /dev/stdout --footfalls {name.format(b)}", a, b, printed_file=a)

os.symlink("new.svg", "latest")
os.link("scene", "hard-link")
for arguments, expected in {
    "scene -o new.svg --footfalls latest": (2, ""),
    "scene -o both > both": (2, ""),
    "scene -o hard-link": (2, ""),
    "scene -o /dev/stdout": (2, ""),
    "scene -o /dev/fd/3 3>&1": (2, ""),
    "scene -o /dev/stdout --footfalls list": (0, PICTURE),
    "scene -o >(cat) --footfalls list": (0, PICTURE),
    "scene -o fresh.svg --footfalls >(cat)": (0, LIST),
    "<(cat scene) -o picture": (0, LIST),
    "scene -o /dev/null > /dev/null": (0, ""),
}.items():
    assert shell(f'"$PROGRAM" {arguments}') == expected, arguments
