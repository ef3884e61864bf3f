#!/usr/bin/env python3
"""Runs the built server with the largest sequences, and the most that an operator can have expire."""
import datetime
import re
import time
from concurrent.futures import ThreadPoolExecutor

from desk import ANN, LARGEST, MEMORY, QUOTA, WINDOW, call, read_log, running, set_up_team

LATER = "2099-01-01T00:00:00Z"

# A backspace takes two bytes in the request, and may take six in the reply. This nearly fills a body.
LONGEST = {"commands": [{"name": "N" * 100, "arguments": ["\b" * 1024, "\b" * 215]}] * 100}


def ids_in(sequence):
    return [command["id"] for command in sequence["commands"]]


def queue_singly(operator, command, count, expires_at):
    body = {"commands": [command], "expires_at": expires_at}
    with ThreadPoolExecutor(4) as pool:
        return list(pool.map(lambda _: ids_in(call(operator, "POST", "/sequences", body))[0], range(count)))


def fetch(last_batch):
    return [frame["command_id"] for frame in call(key, "POST", "/antenna/fetch", {"last_batch": last_batch})["frames"]]


def as_text(seconds):
    return datetime.datetime.fromtimestamp(seconds, datetime.timezone.utc).isoformat()


def wait_for_empty_queue(deadline):
    while call(admin, "GET", "/commands?state=queued&limit=1")["commands"]:
        assert time.time() < deadline
        time.sleep(0.1)


with running(STET_MEMORY=MEMORY) as server:
    admin, key, ann = set_up_team()
    call(admin, "PATCH", "/link", {"window_size": 1})

    # The longest sequence is retried, shown, canceled and cut short by a reset.
    first = call(ann, "POST", "/sequences", LONGEST, idempotency_key="k")
    assert call(ann, "POST", "/sequences", LONGEST, idempotency_key="k") == first
    assert call(admin, "GET", f"/sequences/{first['id']}") == first
    call(ann, "POST", f"/commands/{ids_in(first)[50]}/cancel", {})
    second = ids_in(call(ann, "POST", "/sequences", LONGEST))
    assert fetch(0) == second[:1]
    assert call(admin, "POST", "/link/reset", {"next_counter": 0})["canceled"] == second[1:]

    # A full window of the largest commands, each in a sequence, and then the largest withdrawal.
    call(admin, "PATCH", "/link", {"window_size": WINDOW})
    ids = sorted(queue_singly(ann, LARGEST, QUOTA, LATER))
    assert fetch(1) == ids[:WINDOW] and fetch(0) == ids[:WINDOW]
    assert call(ann, "GET", "/commands?state=sent&limit=200")["commands"][0]["id"] == ids[WINDOW - 1]
    queue_singly(ann, LARGEST, WINDOW, LATER)
    call(admin, "DELETE", "/operators/" + ANN["email"])

    # A full queue expires within two seconds. Each `end` leaves a slow machine time to fill it.
    end = time.time() + 10
    expired = queue_singly(admin, {"name": "PING"}, QUOTA, as_text(end))
    wait_for_empty_queue(deadline=end + 2)

    # The largest one expires too. How long that takes depends on the disk.
    end = time.time() + 20
    expired += queue_singly(admin, LARGEST, QUOTA, as_text(end))
    wait_for_empty_queue(deadline=end + 30)

    server.terminate()
    assert server.wait(30) == 0
    assert sorted(re.findall(r'command expired command=(\w+) operator="admin@', read_log())) == sorted(expired)
    assert re.findall(r"command queued command=(\w+)", read_log())[:200] == ids_in(first) + second
    assert "is stuck" not in read_log()
