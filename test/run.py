#!/usr/bin/env python3
"""Runs the built server at the largest sizes that it allows."""
import re
from concurrent.futures import ThreadPoolExecutor

from desk import ADMIN, ANN, LARGEST, MEMORY, QUOTA, WINDOW, call, counters, read_log, running, set_up_team

FIRST_COUNTER = 65400
RESENDS = 20  # The CPU time that a fetch takes varies, so one isn't enough to show that it fits.


def queue_largest(operator, count):
    with ThreadPoolExecutor(4) as pool:
        list(pool.map(lambda _: call(operator, "POST", "/commands", LARGEST)["id"], range(count)))


with running(STET_MEMORY=MEMORY):
    admin, key, ann = set_up_team()
    call(admin, "PATCH", "/link", {"window_size": WINDOW, "first_counter": FIRST_COUNTER})
    queue_largest(ann, QUOTA)
    assert call(ann, "GET", "/commands?limit=200")["commands"][0]["arguments"] == LARGEST["arguments"]

    expected = [(FIRST_COUNTER + i) % 65536 for i in range(WINDOW)]
    batch = call(key, "POST", "/antenna/fetch", {"last_batch": 0})
    assert counters(batch) == expected
    assert all(frame["arguments"] == LARGEST["arguments"] for frame in batch["frames"])
    assert call(key, "POST", "/antenna/acknowledge", {"counters": expected[1:2]})["applied"] == expected[1:2]
    del expected[1]

# The window is really on the disk.
with running(STET_MEMORY=MEMORY) as server:
    for _ in range(RESENDS):
        batch = call(key, "POST", "/antenna/fetch", {"last_batch": 0})
        assert counters(batch) == expected

    queue_largest(ann, WINDOW)
    call(admin, "DELETE", "/operators/" + ANN["email"])

    # As many acknowledgements as fit in a body, each of which is compared with the whole window.
    outcome = call(key, "POST", "/antenna/acknowledge", {"counters": [9999] * 52_000 + expected})
    assert outcome["applied"] == expected
    assert counters(call(key, "POST", "/antenna/fetch", {"last_batch": batch["batch"]})) == []

    # The largest reset. It leaves the admin with as many commands waiting as they may have.
    queue_largest(admin, WINDOW)
    sent = [frame["command_id"] for frame in call(key, "POST", "/antenna/fetch", {"last_batch": 0})["frames"]]
    queue_largest(admin, QUOTA)
    assert call(admin, "POST", "/link/reset", {"next_counter": 0})["abandoned"] == sent

    server.terminate()
    assert server.wait(30) == 0
    assert read_log().count('frame sent operator="ann@example.edu"') == WINDOW
    assert read_log().count('frame resent operator="ann@example.edu"') == RESENDS * (WINDOW - 1)
    assert re.findall(r"command abandoned command=(\w+)", read_log()) == sent and len(sent) == WINDOW
    assert read_log().count("arguments_cut=true") == read_log().count("command queued") == 2 * (QUOTA + WINDOW)
    assert len(re.findall(r'command canceled command=\w+ by="admin@', read_log())) == QUOTA

# The largest removal of an admin.
with running(STET_MEMORY=MEMORY, ADMIN_EMAIL="bo@example.edu", REMOVE_ADMIN=ADMIN["email"]):
    assert counters(call(key, "POST", "/antenna/fetch", {"last_batch": 0})) == []
    assert read_log().count("by=admin_removal") == QUOTA
