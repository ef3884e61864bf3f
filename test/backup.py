#!/usr/bin/env python3
"""Follows README.md's steps for a backup, and starts the built server on the copy."""
import pathlib
import re
import subprocess

from desk import call, fetch, running, set_up_team, summary

README = pathlib.Path(__file__).parent.with_name("README.md").read_text()
COPY = re.search(r"`(cp .*?)`", README.partition("## Making a backup")[2])[1]

with running() as server:
    _, key, ann = set_up_team()
    for name in "AB":
        call(ann, "POST", "/commands", {"name": name})
    server.terminate()
    assert server.wait(30) == 0

subprocess.run(COPY, shell=True, check=True)

for folder in ("data", "backup"):
    with running(DATA=folder):
        assert summary(fetch(key, 0)) == (1, [("A", 0), ("B", 1)])
