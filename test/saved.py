#!/usr/bin/env python3
"""Saves and compares counts in real files, with a real clock, locks and standard output.

Each test has a folder and a server of its own. To run just one, name it: saved.py -k suspended
"""
import datetime
import json
import os
import signal
import socketserver
import subprocess
import tempfile
import threading
import time
import unittest

ODD = 'tea \u200e"\\\0\U0001f375'
MOST = 2**63 - 1
REGULAR_CHECK = "--since count.json --save count.json"
MUG_SINCE_STDIN = "--since /dev/stdin --save count.json --product mug"


class West(socketserver.ThreadingTCPServer):
    """A fleet of one server, which has lost 7 tea. It gives its books as they were when asked."""

    def __init__(self):
        super().__init__(("127.0.0.1", 0), Round)
        self.books = {
            "stocked": {"tea": 50, ODD: 0},
            "held": {"tea": 38, ODD: MOST},
            "sold": {"tea": 5, ODD: MOST},
        }
        self.recorded, self.may_answer = threading.Event(), threading.Event()
        self.may_answer.set()

    def lose_tea(self, units):
        self.books["held"]["tea"] -= units


class Round(socketserver.StreamRequestHandler):
    def handle(self):
        request = json.loads(self.rfile.readline())
        state = {"type": "state", "round": request["round"], "server": "west", "sent": {}, "received": {}}
        line = json.dumps(state | self.server.books).encode() + b"\n"
        self.server.recorded.set()
        time.sleep(0.1)  # So that runs overlap.
        self.server.may_answer.wait(30)
        self.wfile.write(line)


def saved():
    with open("count.json") as file:
        return json.load(file)


class SavedCounts(unittest.TestCase):
    """Each test begins just after a first count has been saved in count.json."""

    def setUp(self):
        folder = tempfile.TemporaryDirectory(dir=os.getcwd())
        self.addCleanup(folder.cleanup)
        self.addCleanup(os.chdir, os.getcwd())
        os.chdir(folder.name)

        self.west = West()
        threading.Thread(target=self.west.serve_forever, args=(0.05,), daemon=True).start()
        self.addCleanup(self.west.server_close)
        self.addCleanup(self.west.shutdown)
        with open("fleet.json", "w") as file:
            json.dump({"west": f"127.0.0.1:{self.west.server_address[1]}"}, file)

        self.began = int(time.time())
        self.first_report, _ = self.expect(1, "--save count.json")
        self.first = saved()

    def tearDown(self):
        """No run leaves a temporary file behind."""
        self.assertEqual([name for name in os.listdir() if "count" in name], ["count.json"])

    def start(self, options, stdin=subprocess.PIPE):
        command = f'exec "$PROGRAM" {options} fleet.json'
        run = subprocess.Popen(
            command, shell=True, stdin=stdin, stdout=subprocess.PIPE, stderr=subprocess.PIPE, text=True
        )
        self.addCleanup(run.__exit__, None, None, None)  # This closes its pipes, and waits for it.
        self.addCleanup(run.kill)
        return run

    def expect(self, code, options, piped=""):
        run = self.start(options)
        out, err = run.communicate(piped, timeout=30)
        self.assertEqual(run.returncode, code, (options, out, err))
        return out, err

    def start_held_check(self):
        """Starts a regular check, whose figures west records and holds back until `may_answer`."""
        self.west.recorded.clear()
        self.west.may_answer.clear()
        check = self.start(REGULAR_CHECK)
        self.assertTrue(self.west.recorded.wait(30))
        return check

    def test_a_first_count_is_saved_exactly_with_its_time(self):
        taken = self.first["taken"]
        moment = datetime.datetime.strptime(taken, "%Y-%m-%dT%H:%M:%S%z").timestamp()
        self.assertTrue(self.began <= moment <= time.time() and taken.endswith("Z"), taken)
        self.assertEqual(self.first, {
            "round": self.first_report.split()[5].rstrip("."), "taken": taken,
            "servers": {"west": self.west.books}, "in_transit": {},
            "findings": [
                {"product": "tea", "at": "west", "units": -7},
                {"product": ODD, "at": "west", "units": 2 * MOST},
            ],
        })

    def test_the_file_stays_if_the_report_is_lost(self):
        self.west.lose_tea(2)
        for lost in ["> /dev/full", ">&-", "1< fleet.json"]:
            self.expect(4, f"{REGULAR_CHECK} {lost}")
            self.assertEqual(saved(), self.first, lost)

    def test_a_hidden_loss_stops_a_save_whatever_since_calls_the_file(self):
        self.west.lose_tea(2)
        os.symlink("count.json", "link.json")
        for since in ["count.json", "link.json", os.path.abspath("count.json"), "/dev/stdin < count.json"]:
            out, err = self.expect(4, f"--product mug --save count.json --since {since}")
            self.assertIn("Nothing appeared", out)
            self.assertIn("isn't shown has changed", err)
            self.assertEqual(saved(), self.first, since)

    def test_a_hidden_loss_stops_a_save_when_since_is_a_piped_copy(self):
        self.west.lose_tea(2)
        out, _ = self.expect(4, MUG_SINCE_STDIN, piped=json.dumps(self.first))
        self.assertIn("Showing only: mug", out)
        self.assertEqual(saved(), self.first)

    def test_a_hidden_loss_stops_a_save_when_since_is_a_file_that_a_check_replaces(self):
        check = self.start_held_check()
        self.west.lose_tea(7)
        with open("count.json") as file:
            overlapping = self.start(MUG_SINCE_STDIN, stdin=file)
        self.west.may_answer.set()
        self.assertEqual((check.wait(30), overlapping.wait(30)), (0, 4))
        self.assertIn("7  vanished at west", self.expect(1, REGULAR_CHECK)[0])

    def test_checks_at_the_same_time_report_a_loss_once(self):
        self.west.lose_tea(2)
        runs = [self.start(REGULAR_CHECK) for _ in range(8)]
        reports = [run.communicate(timeout=30)[0] for run in runs]
        self.assertEqual(sorted(run.returncode for run in runs), [0] * 7 + [1], reports)
        self.assertEqual(sum("2  vanished at west" in report for report in reports), 1, reports)
        self.assertEqual(saved()["findings"][0]["units"], -9)

    def test_a_check_gives_up_waiting_for_a_suspended_one(self):
        self.start_held_check().send_signal(signal.SIGSTOP)
        self.west.recorded.clear()
        self.west.may_answer.set()
        began = time.monotonic()
        out, err = self.expect(3, f"{REGULAR_CHECK} --wait 1s")
        self.assertGreaterEqual(time.monotonic() - began, 1)
        self.assertEqual(out, "")
        self.assertIn("another run has count.json", err)
        self.assertFalse(self.west.recorded.is_set())
        self.assertEqual(saved(), self.first)

    def test_a_count_that_cannot_be_saved_is_still_reported(self):
        out, err = self.expect(4, "--save nowhere/count.json")
        self.assertTrue(out.endswith("appeared at west\n"), out)
        self.assertIn("nowhere/count.json", err)

    def test_what_is_not_a_saved_count_is_refused(self):
        os.mkfifo("pipe")
        for path in ["fleet.json", "./fleet.json", "pipe", "/dev/null", "."]:
            out, err = self.expect(2, f"--save {path}")
            self.assertEqual(out, "")
            self.assertIn(f"{path} isn't a saved count", err)


unittest.main()
