#!/usr/bin/env python3
"""Runs the built server at the largest sizes that it allows."""
import re

from desk import (ADMIN, ANN, LARGEST, MEMORY, QUOTA, WINDOW, call, command_ids, counters, fetch, queue_many,
                  read_log, running, set_up_team)

FIRST_COUNTER = 65400
RESENDS = 20  # The CPU time that a fetch takes varies, so one isn't enough to show that it fits.

with running(STET_MEMORY=MEMORY):
    admin, key, ann = set_up_team()
    call(admin, "PATCH", "/link", {"window_size": WINDOW, "first_counter": FIRST_COUNTER})
    queue_many(ann, LARGEST, QUOTA)
    assert call(ann, "GET", "/commands?limit=200")["commands"][0]["arguments"] == LARGEST["arguments"]

    expected = [(FIRST_COUNTER + i) % 65536 for i in range(WINDOW)]
    batch = fetch(key, 0)
    assert counters(batch) == expected
    assert all(frame["arguments"] == LARGEST["arguments"] for frame in batch["frames"])
    assert call(key, "POST", "/antenna/acknowledge", {"counters": expected[1:2]})["applied"] == expected[1:2]
    del expected[1]

# The window is really on the disk.
with running(STET_MEMORY=MEMORY) as server:
    for _ in range(RESENDS):
        batch = fetch(key, 0)
        assert counters(batch) == expected

    queue_many(ann, LARGEST, WINDOW)
    call(admin, "DELETE", "/operators/" + ANN["email"])

    # As many acknowledgements as fit in a body, each of which is compared with the whole window.
    outcome = call(key, "POST", "/antenna/acknowledge", {"counters": [9999] * 52_000 + expected})
    assert outcome["applied"] == expected
    assert counters(fetch(key, batch["batch"])) == []

    # The largest reset. It leaves the admin with as many commands waiting as they may have.
    queue_many(admin, LARGEST, WINDOW)
    sent = command_ids(fetch(key, 0))
    queue_many(admin, LARGEST, QUOTA)
    assert call(admin, "POST", "/link/reset", {"next_counter": 0})["abandoned"] == sent

    server.terminate()
    assert server.wait(30) == 0
    assert read_log().count('frame sent operator="ann@example.edu"') == WINDOW
    assert read_log().count('frame resent operator="ann@example.edu"') == RESENDS * (WINDOW - 1)
    assert re.findall(r"command abandoned command=(\w+)", read_log()) == sent and len(sent) == WINDOW
    assert read_log().count("arguments_cut=true") == read_log().count("command queued") == 2 * (QUOTA + WINDOW)
    assert len(re.findall(r'command canceled command=\w+ by="admin@', read_log())) == QUOTA

# The largest removal of an admin.
with running(STET_MEMORY=MEMORY, ADMIN_EMAIL="bo@example.edu", REMOVE_ADMIN=ADMIN["email"]):
    assert counters(fetch(key, 0)) == []
    assert read_log().count("by=admin_removal") == QUOTA
