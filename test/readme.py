#!/usr/bin/env python3
"""Runs README.md's first example as it's shown, but with the server that's already built."""
import os
import pathlib
import re
import signal
import subprocess

README = pathlib.Path(__file__).parent.with_name("README.md").read_text()
EXAMPLE = re.search(r"```sh\nstet build\n(.*?)```", README, re.DOTALL)[1]

os.mkdir("tmp")
os.symlink(os.environ["PROGRAM"], "tmp/main")

shell = subprocess.Popen(["sh", "-c", EXAMPLE + "kill $DESK; wait $DESK"], stdout=subprocess.PIPE, text=True,
                         env=dict(os.environ, TMPDIR=os.getcwd()), start_new_session=True)
try:
    output, _ = shell.communicate(timeout=60)
except subprocess.TimeoutExpired:
    os.killpg(shell.pid, signal.SIGKILL)
    raise

assert shell.returncode == 0 and output.splitlines()[-1] == "acknowledged", output
