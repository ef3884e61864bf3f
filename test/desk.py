"""Helpers for the scripts, which run the built server on real sockets and files."""
import contextlib
import json
import os
import re
import subprocess
import time
import urllib.request
from concurrent.futures import ThreadPoolExecutor

ADMIN = {"email": "admin@example.edu", "password": "a long password"}
ANN = {"email": "ann@example.edu", "password": "another long password"}

WINDOW, QUOTA = 256, 1000
MEMORY = "512M"  # what README.md asks for

# Control characters take six bytes each in JSON, so this is the largest that a command can be.
LARGEST = {"name": "N" * 100, "arguments": ["\x01" * 1024] * 32}


def read_log():
    with open("server.log") as log:
        return log.read()


@contextlib.contextmanager
def running(**settings):
    """Starts the server, and kills it afterward."""
    env = dict(os.environ, ADMIN_EMAIL=ADMIN["email"], ADMIN_PASSWORD=ADMIN["password"],
               MAIL_FROM="desk@example.edu", SMTP="log") | settings
    with open("server.log", "a") as log:
        server = subprocess.Popen([os.environ["PROGRAM"]], env=env, stdout=subprocess.PIPE, stderr=log)
    try:
        assert server.stdout.readline().startswith(b"ready")
        yield server
    except BaseException:
        print(read_log()[-3000:])
        raise
    finally:
        server.kill()
        server.wait()


def call(token, method, path, body=None, idempotency_key=None):
    headers = {"content-type": "application/json"}
    if token:
        headers["authorization"] = f"Bearer {token}"
    if idempotency_key:
        headers["idempotency-key"] = idempotency_key
    data = None if body is None else json.dumps(body, separators=(",", ":")).encode()
    request = urllib.request.Request(os.environ["URL"] + path, data, headers, method=method)
    with urllib.request.urlopen(request, timeout=60) as reply:
        return json.loads(reply.read() or "null")


def mailed_code(email):
    since = len(read_log())
    call(None, "POST", "/enrol/code", {"email": email})
    for _ in range(300):
        if found := re.search(r"\b\w{4}-\w{4}-\w{4}\b", read_log()[since:].partition("within an hour")[2]):
            return found[0]
        time.sleep(0.1)
    raise AssertionError("no code was mailed")


def new_operator(admin, email):
    call(admin, "POST", "/operators", {"email": email})
    return call(None, "POST", "/enrol", {**ANN, "email": email, "code": mailed_code(email)})["token"]


def set_up_team():
    """Returns the admin's token, the antenna's key and Ann's token."""
    admin = call(None, "POST", "/login", ADMIN)["token"]
    key = call(admin, "POST", "/keys", {"label": "mast", "password": ADMIN["password"]})["key"]
    return admin, key, new_operator(admin, ANN["email"])


def queue_many(operator, command, count, expires_at=None):
    """Returns the ids in the order that they were queued. With `expires_at`, each is a sequence of one."""
    def queue(_):
        if expires_at is None:
            return call(operator, "POST", "/commands", command)["id"]
        sequence = call(operator, "POST", "/sequences", {"commands": [command], "expires_at": expires_at})
        return sequence["commands"][0]["id"]

    with ThreadPoolExecutor(4) as pool:
        return sorted(pool.map(queue, range(count)))


def fetch(key, last_batch):
    return call(key, "POST", "/antenna/fetch", {"last_batch": last_batch})


def counters(batch):
    return [frame["counter"] for frame in batch["frames"]]


def command_ids(batch):
    return [frame["command_id"] for frame in batch["frames"]]


def summary(batch):
    """Returns the batch's number, and each frame's name and counter."""
    return batch["batch"], [(frame["name"], frame["counter"]) for frame in batch["frames"]]
