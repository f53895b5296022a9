#!/usr/bin/env python3
"""Runs a regular check on one real file, with a real clock, locks and standard output."""
import datetime
import json
import os
import signal
import socketserver
import subprocess
import threading
import time

ODD = 'tea \u200e"\\\0\U0001f375'
MOST = 2**63 - 1
books = {"stocked": {"tea": 50, ODD: 0}, "held": {"tea": 38, ODD: MOST}, "sold": {"tea": 5, ODD: MOST}}
recorded, may_answer = threading.Event(), threading.Event()
may_answer.set()


class West(socketserver.StreamRequestHandler):
    def handle(self):
        request = json.loads(self.rfile.readline())
        state = {"type": "state", "round": request["round"], "server": "west", "sent": {}, "received": {}}
        line = json.dumps(state | books).encode() + b"\n"
        recorded.set()
        time.sleep(0.1)  # So that runs overlap.
        may_answer.wait(30)
        self.wfile.write(line)


server = socketserver.ThreadingTCPServer(("127.0.0.1", 0), West)
threading.Thread(target=server.serve_forever, daemon=True).start()
with open("fleet.json", "w") as file:
    json.dump({"west": f"127.0.0.1:{server.server_address[1]}"}, file)


def start(options, stdin=subprocess.PIPE):
    command = f'exec "$PROGRAM" {options} fleet.json'
    return subprocess.Popen(
        command, shell=True, stdin=stdin, stdout=subprocess.PIPE, stderr=subprocess.PIPE, text=True
    )


def expect(code, options, piped=""):
    run = start(options)
    out, err = run.communicate(piped, timeout=30)
    assert run.returncode == code, (options, run.returncode, out, err)
    return out, err


def saved():
    with open("count.json") as file:
        return json.load(file)


began = int(time.time())
report, _ = expect(1, "--save count.json")
first = saved()
taken = datetime.datetime.strptime(first["taken"], "%Y-%m-%dT%H:%M:%S%z")
assert began <= taken.timestamp() <= time.time() and first["taken"].endswith("Z"), first
assert first == {
    "round": report.split()[5].rstrip("."), "taken": first["taken"], "servers": {"west": books},
    "in_transit": {},
    "findings": [
        {"product": "tea", "at": "west", "units": -7},
        {"product": ODD, "at": "west", "units": 2 * MOST},
    ],
}, first

both = "--since count.json --save count.json"
books["held"]["tea"] -= 2
for lost in ["> /dev/full", ">&-", "1< fleet.json"]:
    expect(4, f"{both} {lost}")
    assert saved() == first, lost

os.symlink("count.json", "link.json")
for since in ["count.json", "link.json", os.path.abspath("count.json"), "/dev/stdin < count.json"]:
    out, err = expect(4, f"--product mug --save count.json --since {since}")
    assert "Nothing appeared" in out and "isn't shown has changed" in err, (out, err)
    assert saved() == first, since

only_mug = "--since /dev/stdin --save count.json --product mug"
out, _ = expect(4, only_mug, piped=json.dumps(first))
assert "Showing only: mug" in out and saved() == first, out

runs = [start(both) for _ in range(8)]
reports = [run.communicate(timeout=30)[0] for run in runs]
assert sorted(run.returncode for run in runs) == [0] * 7 + [1], reports
assert sum("2  vanished at west" in report for report in reports) == 1, reports
assert saved()["findings"][0]["units"] == -9

# Tea is lost after a check has been given its figures, and before the check replaces the file that
# another run already has open.
recorded.clear()
may_answer.clear()
check = start(both)
assert recorded.wait(30)
books["held"]["tea"] -= 7
with open("count.json") as file:
    overlapping = start(only_mug, stdin=file)
may_answer.set()
assert (check.wait(30), overlapping.wait(30)) == (0, 4)
assert "7  vanished at west" in expect(1, both)[0]

recorded.clear()
may_answer.clear()
suspended = start(both)
try:
    assert recorded.wait(30)
    suspended.send_signal(signal.SIGSTOP)
    recorded.clear()
    may_answer.set()
    before, began = saved(), time.monotonic()
    out, err = expect(3, f"{both} --wait 1s")
    assert time.monotonic() - began >= 1 and out == "" and "another run has count.json" in err, err
    assert not recorded.is_set() and saved() == before
finally:
    suspended.kill()
    suspended.wait()

out, err = expect(4, "--save nowhere/count.json")
assert out.endswith("appeared at west\n") and "nowhere/count.json" in err, (out, err)

os.mkfifo("pipe")
for path in ["fleet.json", "./fleet.json", "pipe", "/dev/null", "."]:
    out, err = expect(2, f"--save {path}")
    assert out == "" and f"{path} isn't a saved count" in err, (out, err)

assert not [name for name in os.listdir() if "count" in name and name != "count.json"], os.listdir()
