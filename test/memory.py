#!/usr/bin/env python3
"""Has the built server save more of each thing that it keeps than its memory could hold."""
from concurrent.futures import ThreadPoolExecutor

from desk import ANN, call, counters, fetch, new_operator, queue_many, running, set_up_team

COMMAND = {"name": "UPLOAD", "arguments": ["a" * 1024] * 32}
CANCELED, WAITING = 4000, 1000  # These come to 160 MB.
WINDOW, FETCHES = 256, 800  # Each record has its operator's address, so these come to 70 MB.
LONG_ADDRESS = "a" * 64 + "@" + ("b" * 60 + ".") * 3 + "edu"


def queue_and_cancel(_):
    command_id = call(ann, "POST", "/commands", COMMAND)["id"]
    return call(ann, "POST", f"/commands/{command_id}/cancel", {})["id"]


# Sends.
with running(STET_MEMORY="64M"):
    admin, key, ann = set_up_team()
    call(admin, "PATCH", "/link", {"window_size": WINDOW})
    operator = new_operator(admin, LONG_ADDRESS)
    pings = [call(operator, "POST", "/commands", {"name": "PING"})["id"] for _ in range(WINDOW)]
    for _ in range(FETCHES):
        assert counters(fetch(key, 0)) == list(range(WINDOW))
    call(key, "POST", "/antenna/acknowledge", {"counters": counters(fetch(key, 0))})

# Commands.
with running(STET_MEMORY="128M"), ThreadPoolExecutor(4) as pool:
    call(admin, "POST", "/commands", {"name": "PING"})
    canceled = list(pool.map(queue_and_cancel, range(CANCELED)))
    waiting = queue_many(ann, COMMAND, WAITING)

# The largest withdrawal needs what README.md asks for, however short the history is.
with running(STET_MEMORY="512M"):
    call(admin, "DELETE", "/operators/" + ANN["email"])

with running(STET_MEMORY="64M"):
    assert counters(fetch(key, 0)) == [WINDOW]
    assert call(key, "POST", "/antenna/acknowledge", {"counters": [WINDOW]})["applied"] == [WINDOW]
    assert call(admin, "GET", f"/commands/{pings[0]}/sends")["sends"][0]["operator"] == LONG_ADDRESS
    for command_id in (canceled[0], waiting[-1]):
        shown = call(admin, "GET", f"/commands/{command_id}")
        assert (shown["state"], shown["arguments"]) == ("canceled", COMMAND["arguments"])
