#!/usr/bin/env python3
"""Checks that each example's list and picture stay the same, byte for byte."""
import hashlib
from pathlib import Path

from helpers.program import example, run_program

# The start of the SHA-256 of the list and then the picture, at 24 frames a second.
DIGESTS = {"nursery": "659cefe464c0a03b", "blocked": "ae9663107578c04e", "cradle": "8d0b8feee1ec1bae"}

for name, digest in DIGESTS.items():
    # An empty list of marks is the same as none.
    for scene in (example(name), {"marks": []} | example(name)):
        written = run_program(scene, 24).stdout.encode() + Path("walk.svg").read_bytes()
        assert hashlib.sha256(written).hexdigest().startswith(digest), f"the {name} example has changed"
