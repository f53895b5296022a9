#!/usr/bin/env python3
"""Counts a large fleet whose servers are written here, from the protocol in README.md.

Usage: large.py [SERVERS PRODUCTS]. Every link has carried every product.
"""
import json
import os
import socket
import subprocess
import sys
import threading
import time

server_count, product_count = map(int, sys.argv[1:] or (12, 5000))
names = [f"s{i}" for i in range(server_count)]
products = [f"p{i:07}" for i in range(product_count)]
STOCK, SOLD, SENT, LOGGED = 1_000_000, 10, 5, 100


def each_product(units):
    return dict.fromkeys(products, units)


def replies(name):
    """Each link has one unit of the first LOGGED products in transit. The last has lost one."""
    peers = [peer for peer in names if peer != name]
    arrived = each_product(SENT) | dict.fromkeys(products[:LOGGED], SENT - 1)
    held = {p: STOCK - SOLD - len(peers) * (SENT - arrived[p]) for p in products}
    last = product_count + LOGGED
    yield {
        "type": "state", "round": "ROUND", "server": name,
        "stocked": each_product(STOCK), "held": held, "sold": each_product(SOLD),
        "sent": {peer: {"last": last, "units": each_product(SENT)} for peer in peers},
        "received": {peer: {"last": product_count, "units": arrived} for peer in peers},
    }
    for peer in peers:
        transfers = [
            {"number": product_count + 1 + i, "product": products[i], "units": 1}
            for i in range(LOGGED)
        ]
        if (peer, name) == (names[0], names[-1]):
            del transfers[0]
        yield {"type": "log", "round": "ROUND", "from": peer, "last_sent": last, "transfers": transfers}


def serve(listener, text):
    while True:
        connection, _ = listener.accept()
        with connection:
            request = json.loads(connection.makefile().readline())
            connection.sendall(text.replace(b"ROUND", request["round"].encode()))


def count(*options, exit_code=1):
    began = time.monotonic()
    command = [os.environ["PROGRAM"], "fleet.json", "--rounds", "1", *options]
    run = subprocess.run(command, capture_output=True, text=True, timeout=300)
    print(f"counted in {time.monotonic() - began:.1f} s", *options[:6])
    assert run.returncode == exit_code, run.stderr
    return run.stdout.split("\n\n")


fleet = {}
for name in names:
    listener = socket.create_server(("127.0.0.1", 0))
    fleet[name] = f"127.0.0.1:{listener.getsockname()[1]}"
    text = "".join(json.dumps(reply) + "\n" for reply in replies(name)).encode()
    threading.Thread(target=serve, args=(listener, text), daemon=True).start()

with open("fleet.json", "w") as file:
    json.dump(fleet, file)

_, totals, findings = count()
stocked, sold = STOCK * server_count, SOLD * server_count
for i, (product, line) in enumerate(zip(products, totals.splitlines()[1:], strict=True)):
    moving = server_count * (server_count - 1) if i < LOGGED else 0
    lost = 1 if i == 0 else 0
    expected = [product, stocked - sold - moving, sold, moving - lost, stocked - lost, stocked]
    assert line.split() == list(map(str, expected)), line

expected = f"{products[0]} 1 vanished on the way from {names[0]} to {names[-1]}"
assert [line.split() for line in findings.splitlines()[1:]] == [expected.split()], findings

assert count("--save", "count.json")[1:] == [totals, findings]

# All but the one product that has a finding.
others = [f"--product={product}" for product in reversed(products[1:])]
heading, their_totals, none = count(*others, exit_code=0)
assert heading.splitlines()[1] == "Showing only: " + ", ".join(products[1:])
assert their_totals.splitlines()[1:] == totals.splitlines()[2:]
assert none == "No units appeared or vanished.\n"

# Every server's figures have fallen since, and it has lost a unit, of every product.
with open("count.json") as file:
    saved = json.load(file)
for name, figures in saved["servers"].items():
    figures.update(sold=each_product(SOLD + 2), stocked=each_product(STOCK + 3))
    saved["findings"] += [{"product": product, "at": name, "units": 1} for product in products]
with open("count.json", "w") as file:
    json.dump(saved, file)

# The first check mustn't move the file, so the second still has every row.
both = ["--since", "count.json", "--save", "count.json"]
*_, its_changes, its_last = count(*both, "--product", products[-1], exit_code=4)
_, same_totals, _, changes, last = count(*both)
assert (same_totals, last) == (totals, "Findings in all: 1\n")
rows = [f"1 vanished at {name}" for name in sorted(names)]
for name in sorted(names):
    rows += [f"2 fewer sold at {name}", f"3 fewer stocked at {name}"]
due = (f"{product} {row}" for product in products for row in rows)
for line, expected in zip(changes.splitlines()[1:], due, strict=True):
    assert line.split() == expected.split(), line

assert its_changes.splitlines()[1:] == changes.splitlines()[-len(rows):]
assert its_last == "Findings in all: 0\n"
