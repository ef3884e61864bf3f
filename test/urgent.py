#!/usr/bin/env python3
"""Runs the built server with a full queue of the largest urgent commands, behind one of ordinary ones."""
from desk import LARGEST, MEMORY, QUOTA, WINDOW, call, counters, fetch, queue_many, running, set_up_team

with running(STET_MEMORY=MEMORY):
    admin, key, ann = set_up_team()
    call(admin, "PATCH", "/link", {"window_size": WINDOW})
    ordinary = queue_many(admin, {"name": "PING"}, QUOTA)
    urgent = queue_many(ann, {**LARGEST, "is_urgent": True}, QUOTA)

with running(STET_MEMORY=MEMORY):
    sent = []
    batch = fetch(key, 0)
    while batch["frames"]:
        sent += [(frame["counter"], frame["command_id"]) for frame in batch["frames"]]
        call(key, "POST", "/antenna/acknowledge", {"counters": counters(batch)})
        batch = fetch(key, batch["batch"])
    assert sent == list(enumerate(urgent + ordinary))
