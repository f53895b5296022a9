#!/usr/bin/env python3
"""Counts more servers than the command may open files, and checks that they aren't blamed."""
import json
import os
import resource
import socket
import subprocess

SERVERS, MAX_FILES = 100, 64

# The servers that are reached stay silent, so that their connections stay open.
listener = socket.create_server(("127.0.0.1", 0), backlog=SERVERS)
names = [f"s{i}" for i in range(SERVERS)]
with open("fleet.json", "w") as file:
    json.dump(dict.fromkeys(names, f"127.0.0.1:{listener.getsockname()[1]}"), file)

count = subprocess.run(
    [os.environ["PROGRAM"], "fleet.json", "--rounds", "1", "--timeout", "2s"],
    capture_output=True, text=True, timeout=60,
    preexec_fn=lambda: resource.setrlimit(resource.RLIMIT_NOFILE, (MAX_FILES, MAX_FILES)),
)
assert count.returncode == 3 and count.stdout == "", count

prefix = "stockcount: round 1: "
lines = [line.removeprefix(prefix) for line in count.stderr.splitlines() if line.startswith(prefix)]
named, verdicts = zip(*(line.split(" ", 1) for line in lines))
assert list(named) == names, named
assert set(verdicts) == {
    "is missing: it didn't answer in time",
    "wasn't asked, through a fault on this machine: no file descriptor, memory or port is available",
}, set(verdicts)
