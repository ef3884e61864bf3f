#!/usr/bin/env python3
"""Runs the built server on real sockets and files, at the largest sizes that it allows."""
import json
import os
import re
import subprocess
import time
import urllib.request
from concurrent.futures import ThreadPoolExecutor

ADMIN = {"email": "admin@example.edu", "password": "a long password"}
ANN = {"email": "ann@example.edu", "password": "another long password"}
WINDOW, QUOTA, FIRST_COUNTER = 256, 1000, 65400

# Control characters take six bytes each in JSON, so this is the largest that a command can be.
LARGEST = {"name": "N" * 100, "arguments": ["\x01" * 1024] * 32}


def read_log():
    with open("server.log") as log:
        return log.read()


def start():
    env = dict(os.environ, ADMIN_EMAIL=ADMIN["email"], ADMIN_PASSWORD=ADMIN["password"],
               MAIL_FROM="desk@example.edu", SMTP="log")
    with open("server.log", "a") as log:
        server = subprocess.Popen([os.environ["PROGRAM"]], env=env, stdout=subprocess.PIPE, stderr=log)
    assert server.stdout.readline().startswith(b"ready"), read_log()
    return server


def call(token, method, path, body=None):
    headers = {"content-type": "application/json"}
    if token:
        headers["authorization"] = f"Bearer {token}"
    data = None if body is None else json.dumps(body, separators=(",", ":")).encode()
    request = urllib.request.Request(os.environ["URL"] + path, data, headers, method=method)
    with urllib.request.urlopen(request, timeout=60) as reply:
        return json.loads(reply.read() or "null")


def mailed_code():
    for _ in range(300):
        if found := re.search(r"\b\w{4}-\w{4}-\w{4}\b", read_log().partition("within an hour")[2]):
            return found[0]
        time.sleep(0.1)
    raise AssertionError("no code was mailed")


def counters(batch):
    return [frame["counter"] for frame in batch["frames"]]


server = start()
try:
    admin = call(None, "POST", "/login", ADMIN)["token"]
    key = call(admin, "POST", "/keys", {"label": "mast", "password": ADMIN["password"]})["key"]
    call(admin, "PATCH", "/link", {"window_size": WINDOW, "first_counter": FIRST_COUNTER})
    call(admin, "POST", "/operators", {"email": ANN["email"]})
    call(None, "POST", "/enrol/code", {"email": ANN["email"]})
    ann = call(None, "POST", "/enrol", {**ANN, "code": mailed_code()})["token"]

    def queue_largest(count):
        with ThreadPoolExecutor(4) as pool:
            list(pool.map(lambda _: call(ann, "POST", "/commands", LARGEST)["id"], range(count)))

    queue_largest(QUOTA)
    assert call(ann, "GET", "/commands?limit=200")["commands"][0]["arguments"] == LARGEST["arguments"]

    expected = [(FIRST_COUNTER + i) % 65536 for i in range(WINDOW)]
    batch = call(key, "POST", "/antenna/fetch", {"last_batch": 0})
    assert counters(batch) == expected
    assert all(frame["arguments"] == LARGEST["arguments"] for frame in batch["frames"])
    assert call(key, "POST", "/antenna/acknowledge", {"counters": expected[1:2]})["applied"] == expected[1:2]
    del expected[1]

    # The window is really on the disk.
    server.kill()
    server.wait()
    server = start()
    batch = call(key, "POST", "/antenna/fetch", {"last_batch": 0})
    assert counters(batch) == expected

    queue_largest(WINDOW)
    call(admin, "DELETE", "/operators/" + ANN["email"])

    # As many acknowledgements as fit in a body, each of which is compared with the whole window.
    outcome = call(key, "POST", "/antenna/acknowledge", {"counters": [9999] * 52_000 + expected})
    assert outcome["applied"] == expected
    assert counters(call(key, "POST", "/antenna/fetch", {"last_batch": batch["batch"]})) == []

    server.terminate()
    assert server.wait(30) == 0
    assert read_log().count('frame sent operator="ann@example.edu"') == WINDOW
    assert read_log().count('frame resent operator="ann@example.edu"') == WINDOW - 1
except BaseException:
    print(read_log()[-3000:])
    raise
finally:
    server.kill()
