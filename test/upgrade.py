#!/usr/bin/env python3
"""Starts the built server on data from the release that kept commands in memory and had no queue.

A build of commit 0095f62 wrote the archive. Its admin set `window_size` to 1 and queued A, B and C,
and A went out in batch 1 and was acknowledged. The key and the session were then ended.
"""
import pathlib
import shutil

from desk import ADMIN, call, running, set_up_team

ARCHIVE = pathlib.Path(__file__).with_name("data-0095f62.tar.gz")


def fetch(key, last_batch):
    batch = call(key, "POST", "/antenna/fetch", {"last_batch": last_batch})
    return batch["batch"], [(frame["name"], frame["counter"]) for frame in batch["frames"]]


# The commands that were waiting go out.
shutil.unpack_archive(ARCHIVE)
with running():
    admin, key, _ = set_up_team()
    assert call(admin, "GET", "/link")["is_halted"] is False
    assert fetch(key, 1) == (2, [("B", 1)])
    call(key, "POST", "/antenna/acknowledge", {"counters": [1]})
    assert fetch(key, 2) == (3, [("C", 2)])

# Or they're canceled, if their admin is removed by the same start.
shutil.rmtree("data")
shutil.unpack_archive(ARCHIVE)
with running(ADMIN_EMAIL="bo@example.edu", REMOVE_ADMIN=ADMIN["email"]):
    bo = call(None, "POST", "/login", {**ADMIN, "email": "bo@example.edu"})["token"]
    states = [(command["name"], command["state"]) for command in call(bo, "GET", "/commands")["commands"]]
    assert states == [("C", "canceled"), ("B", "canceled"), ("A", "acknowledged")]
