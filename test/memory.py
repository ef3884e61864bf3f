#!/usr/bin/env python3
"""Gives the built server a history that's larger than its memory, and then runs a pass."""
from concurrent.futures import ThreadPoolExecutor

from desk import ANN, call, counters, running, set_up_team

MEMORY = "256M"
COMMAND = {"name": "UPLOAD", "arguments": ["a" * 1024] * 32}
CANCELED, WAITING = 9000, 1000  # These come to 320 MB.


def queue(_):
    return call(ann, "POST", "/commands", COMMAND)["id"]


def queue_and_cancel(number):
    return call(ann, "POST", f"/commands/{queue(number)}/cancel", {})["id"]


with running(STET_MEMORY=MEMORY), ThreadPoolExecutor(4) as pool:
    admin, key, ann = set_up_team()
    call(admin, "POST", "/commands", {"name": "PING"})
    canceled = list(pool.map(queue_and_cancel, range(CANCELED)))
    waiting = list(pool.map(queue, range(WAITING)))
    call(admin, "DELETE", "/operators/" + ANN["email"])

with running(STET_MEMORY=MEMORY):
    assert counters(call(key, "POST", "/antenna/fetch", {"last_batch": 0})) == [0]
    assert call(key, "POST", "/antenna/acknowledge", {"counters": [0]})["applied"] == [0]
    for command_id in (canceled[0], waiting[-1]):
        shown = call(admin, "GET", f"/commands/{command_id}")
        assert (shown["state"], shown["arguments"]) == ("canceled", COMMAND["arguments"])
