#!/usr/bin/env python3
"""Starts the built server on data from earlier releases.

Each archive was written by a build of the commit in its name. In the first two, its admin set
`window_size` to 1 and queued A, B and C, and A went out in batch 1 and was acknowledged. Any key and
session were ended last.
- 0095f62 kept commands in memory and had no queue.
- 8ef8904 had no sequences and no index of states. There B has gone out too, in batch 2. The archive
  leaves out store/room, which is only reserved space.
- 99ddfd2 had no urgent commands. Its admin only queued A, and then B and C as a sequence. It leaves
  out store/room too.
- 28d230a couldn't change an admin's password. Its admin only queued A, and it has no store/room.
"""
import pathlib
import shutil
import urllib.error

from desk import ADMIN, call, fetch, running, set_up_team, summary


def unpack(commit):
    shutil.rmtree("data", ignore_errors=True)
    shutil.unpack_archive(pathlib.Path(__file__).with_name(f"data-{commit}.tar.gz"))


def log_in(password):
    """Returns the admin's token, or None if the password is refused."""
    try:
        return call(None, "POST", "/login", {**ADMIN, "password": password})["token"]
    except urllib.error.HTTPError as refusal:
        assert refusal.code == 401


# The commands that were waiting go out.
unpack("0095f62")
with running():
    admin, key, _ = set_up_team()
    assert call(admin, "GET", "/link")["is_halted"] is False
    assert summary(fetch(key, 1)) == (2, [("B", 1)])
    call(key, "POST", "/antenna/acknowledge", {"counters": [1]})
    assert summary(fetch(key, 2)) == (3, [("C", 2)])

# Or they're canceled, if their admin is removed by the same start.
unpack("0095f62")
with running(ADMIN_EMAIL="bo@example.edu", REMOVE_ADMIN=ADMIN["email"]):
    bo = call(None, "POST", "/login", {**ADMIN, "email": "bo@example.edu"})["token"]
    states = [(command["name"], command["state"]) for command in call(bo, "GET", "/commands")["commands"]]
    assert states == [("C", "canceled"), ("B", "canceled"), ("A", "acknowledged")]

# Commands from before there were sequences are found by their state, and carry on.
unpack("8ef8904")
with running():
    admin, key, _ = set_up_team()
    for state, name in [("acknowledged", "A"), ("sent", "B"), ("queued", "C")]:
        [command] = call(admin, "GET", f"/commands?state={state}")["commands"]
        assert command["name"] == name
        assert [command[field] for field in ("sequence_id", "not_before", "expires_at")] == [None] * 3
    assert call(admin, "GET", "/link")["stale"] == []
    call(key, "POST", "/antenna/acknowledge", {"counters": [1]})
    assert summary(fetch(key, 2)) == (3, [("C", 2)])

# The old queue's rows still say whose they are.
unpack("8ef8904")
with running(ADMIN_EMAIL="bo@example.edu", REMOVE_ADMIN=ADMIN["email"]):
    bo = call(None, "POST", "/login", {**ADMIN, "email": "bo@example.edu"})["token"]
    assert [command["name"] for command in call(bo, "GET", "/commands?state=canceled")["commands"]] == ["C"]

# Commands from before there were urgent ones aren't urgent, so a new one goes ahead of them.
unpack("99ddfd2")
with running():
    admin, key, ann = set_up_team()
    shown = [(command["name"], command["is_urgent"]) for command in call(ann, "GET", "/commands")["commands"]]
    assert shown == [("C", False), ("B", False), ("A", False)]
    call(ann, "POST", "/commands", {"name": "U", "is_urgent": True})
    assert summary(fetch(key, 0)) == (1, [("U", 0), ("A", 1), ("B", 2), ("C", 3)])

# The first start can change the admin's password, and the next one leaves their session alone.
unpack("28d230a")
with running(ADMIN_PASSWORD="a brand new password"):
    assert log_in(ADMIN["password"]) is None
    admin = log_in("a brand new password")
with running(ADMIN_PASSWORD="a brand new password"):
    assert [(command["name"], command["state"]) for command in call(admin, "GET", "/commands")["commands"]] == [("A", "queued")]
