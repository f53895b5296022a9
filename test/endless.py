#!/usr/bin/env python3
"""Counts a server whose reply has no line break, and checks that it's named before memory fills."""
import json
import os
import resource
import socket
import subprocess
import threading
import time

MAX_STREAM_MIB = 2048  # This keeps a command that reads it all from harming the machine.


def stream(listener):
    connection, _ = listener.accept()
    with connection:
        try:
            for _ in range(MAX_STREAM_MIB):
                connection.sendall(b"x" * 2**20)
        except ConnectionError:
            pass  # The command has stopped reading.


listener = socket.create_server(("127.0.0.1", 0))
threading.Thread(target=stream, args=(listener,), daemon=True).start()
with open("fleet.json", "w") as file:
    json.dump({"east": f"127.0.0.1:{listener.getsockname()[1]}"}, file)

began = time.monotonic()
command = [os.environ["PROGRAM"], "fleet.json", "--rounds", "1", "--timeout", "60s"]
count = subprocess.run(command, capture_output=True, text=True, timeout=90)
seconds = time.monotonic() - began
peak_bytes = resource.getrusage(resource.RUSAGE_CHILDREN).ru_maxrss * 1024
print(f"ended in {seconds:.1f} s, with a peak of {peak_bytes / 1e6:.0f} MB")

assert count.returncode == 3 and count.stdout == "", count
assert count.stderr.splitlines() == [
    "stockcount: round 1: east is missing: its reply is longer than 256 MiB (see --max-reply)",
    "stockcount: no count was taken",
], count.stderr
assert seconds < 15 and peak_bytes < 1e9
