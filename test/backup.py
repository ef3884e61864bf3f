#!/usr/bin/env python3
"""Follows README.md's steps for a backup, and starts the built server on the copy."""
import pathlib
import re
import subprocess

from desk import call, running, set_up_team

README = pathlib.Path(__file__).parent.with_name("README.md").read_text()
COPY = re.search(r"`(cp .*?)`", README.partition("## Making a backup")[2])[1]

with running() as server:
    _, key, ann = set_up_team()
    for name in "AB":
        call(ann, "POST", "/commands", {"name": name})
    server.terminate()
    assert server.wait(30) == 0

subprocess.run(COPY, shell=True, check=True)

for folder in ("data", "backup"):
    with running(DATA=folder):
        batch = call(key, "POST", "/antenna/fetch", {"last_batch": 0})
        assert batch["batch"] == 1
        assert [(frame["name"], frame["counter"]) for frame in batch["frames"]] == [("A", 0), ("B", 1)]
