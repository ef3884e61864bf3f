#!/usr/bin/env python3
"""Runs the built server with the largest sequences, and the most that an operator can have expire."""
import datetime
import re
import time

from desk import (ANN, LARGEST, MEMORY, QUOTA, WINDOW, call, command_ids, fetch, queue_many, read_log, running,
                  set_up_team)

LATER = "2099-01-01T00:00:00Z"

# A backspace takes two bytes in the request, and may take six in the reply. This nearly fills a body.
LONGEST = {"commands": [{"name": "N" * 100, "arguments": ["\b" * 1024, "\b" * 215]}] * 100}


def ids_in(sequence):
    return [command["id"] for command in sequence["commands"]]


def as_text(seconds):
    return datetime.datetime.fromtimestamp(seconds, datetime.timezone.utc).isoformat()


def wait_for_empty_queue(deadline):
    while call(admin, "GET", "/commands?state=queued&limit=1")["commands"]:
        assert time.time() < deadline
        time.sleep(0.1)


with running(STET_MEMORY=MEMORY) as server:
    admin, key, ann = set_up_team()
    call(admin, "PATCH", "/link", {"window_size": 1})

    # The longest sequence is retried, shown, canceled and cut short by a reset.
    first = call(ann, "POST", "/sequences", LONGEST, idempotency_key="k")
    assert call(ann, "POST", "/sequences", LONGEST, idempotency_key="k") == first
    assert call(admin, "GET", f"/sequences/{first['id']}") == first
    call(ann, "POST", f"/commands/{ids_in(first)[50]}/cancel", {})
    second = ids_in(call(ann, "POST", "/sequences", LONGEST))
    assert command_ids(fetch(key, 0)) == second[:1]
    assert call(admin, "POST", "/link/reset", {"next_counter": 0})["canceled"] == second[1:]

    # A full window of the largest commands, each in a sequence, and then the largest withdrawal.
    call(admin, "PATCH", "/link", {"window_size": WINDOW})
    ids = queue_many(ann, LARGEST, QUOTA, LATER)
    assert command_ids(fetch(key, 1)) == ids[:WINDOW] and command_ids(fetch(key, 0)) == ids[:WINDOW]
    assert call(ann, "GET", "/commands?state=sent&limit=200")["commands"][0]["id"] == ids[WINDOW - 1]
    queue_many(ann, LARGEST, WINDOW, LATER)
    call(admin, "DELETE", "/operators/" + ANN["email"])

    # A full queue expires within two seconds. Each `end` leaves a slow machine time to fill it.
    end = time.time() + 10
    expired = queue_many(admin, {"name": "PING"}, QUOTA, as_text(end))
    wait_for_empty_queue(deadline=end + 2)

    # The largest one expires too. How long that takes depends on the disk.
    end = time.time() + 20
    expired += queue_many(admin, LARGEST, QUOTA, as_text(end))
    wait_for_empty_queue(deadline=end + 30)

    server.terminate()
    assert server.wait(30) == 0
    assert sorted(re.findall(r'command expired command=(\w+) operator="admin@', read_log())) == sorted(expired)
    assert re.findall(r"command queued command=(\w+)", read_log())[:200] == ids_in(first) + second
    assert "is stuck" not in read_log()
