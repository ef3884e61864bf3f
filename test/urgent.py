#!/usr/bin/env python3
"""Runs the built server with a full queue of the largest urgent commands, behind one of ordinary ones."""
from concurrent.futures import ThreadPoolExecutor

from desk import LARGEST, MEMORY, QUOTA, WINDOW, call, counters, running, set_up_team


def fill_queue(operator, command):
    """Returns the ids in the order that they were queued."""
    with ThreadPoolExecutor(4) as pool:
        return sorted(pool.map(lambda _: call(operator, "POST", "/commands", command)["id"], range(QUOTA)))


with running(STET_MEMORY=MEMORY):
    admin, key, ann = set_up_team()
    call(admin, "PATCH", "/link", {"window_size": WINDOW})
    ordinary = fill_queue(admin, {"name": "PING"})
    urgent = fill_queue(ann, {**LARGEST, "is_urgent": True})

with running(STET_MEMORY=MEMORY):
    sent = []
    batch = call(key, "POST", "/antenna/fetch", {"last_batch": 0})
    while batch["frames"]:
        sent += [(frame["counter"], frame["command_id"]) for frame in batch["frames"]]
        call(key, "POST", "/antenna/acknowledge", {"counters": counters(batch)})
        batch = call(key, "POST", "/antenna/fetch", {"last_batch": batch["batch"]})
    assert sent == list(enumerate(urgent + ordinary))
