#!/usr/bin/env python3
"""Runs the built server on real sockets and files."""
import json
import os
import subprocess
import urllib.request

ADMIN = {"email": "admin@example.edu", "password": "a long password"}


def start():
    env = dict(os.environ, ADMIN_EMAIL=ADMIN["email"], ADMIN_PASSWORD=ADMIN["password"],
               MAIL_FROM="desk@example.edu", SMTP="log")
    with open("server.log", "a") as log:
        server = subprocess.Popen([os.environ["PROGRAM"]], env=env, stdout=subprocess.PIPE, stderr=log)
    assert server.stdout.readline().startswith(b"ready"), open("server.log").read()
    return server


def call(token, method, path, body=None):
    headers = {"content-type": "application/json"}
    if token:
        headers["authorization"] = f"Bearer {token}"
    data = None if body is None else json.dumps(body).encode()
    request = urllib.request.Request(os.environ["URL"] + path, data, headers, method=method)
    with urllib.request.urlopen(request, timeout=60) as reply:
        return json.loads(reply.read() or "null")


server = start()
try:
    admin = call(None, "POST", "/login", ADMIN)["token"]
    assert call(admin, "POST", "/commands", {"name": "PING"})["state"] == "queued"

    server.terminate()
    assert server.wait(30) == 0
finally:
    server.kill()
