#!/usr/bin/env python3
"""Runs the built program, $PROGRAM, with real pipes, sockets and signals."""
import collections
import json
import os
import pathlib
import signal
import subprocess
import sys
import time

sys.dont_write_bytecode = True
sys.path.insert(0, str(pathlib.Path(__file__).resolve().parent.parent / "demo"))
from service import Service


class SlowService(Service):
    """Acts at once, and answers each call after `delay(number of the call)` seconds."""

    def reset(self, delay):
        self.inboxes = collections.defaultdict(list)
        self.deliver = lambda to, text: self.inboxes[to].append(text)
        self.call_count = 0
        self.delay = delay

    def settle(self, key, message):
        state = super().settle(key, message)
        with self.lock:
            self.call_count += 1
            delay = self.delay(self.call_count)
        time.sleep(delay)
        return state


service = SlowService(int(os.environ["PORT"]), None)


def launch(singer_count, options, stdin, stderr=subprocess.DEVNULL):
    rows = "".join(f"S{n},alto,+{n}\n" for n in range(singer_count))
    pathlib.Path("choir.csv").write_text("name,section,address\n" + rows)
    return subprocess.Popen(
        [os.environ["PROGRAM"], "choir.csv", *options.split()],
        env={**os.environ, "MESSAGING_URL": os.environ["URL"], "MESSAGING_TOKEN": "placeholder"},
        stdin=stdin, stdout=subprocess.PIPE, stderr=stderr, text=True,
    )


def start(singer_count, options, stderr=subprocess.DEVNULL):
    program = launch(singer_count, options, subprocess.PIPE, stderr)
    announce(program, type="rehearsal", id="r1", when="Monday", venue="Crypt", sections=["alto"])
    return program


def announce(program, **fields):
    print(json.dumps(fields), file=program.stdin, flush=True)


def wait_for_calls(count):
    deadline = time.monotonic() + 60
    while service.call_count < count:
        assert time.monotonic() < deadline, f"only {service.call_count} of {count} calls came"
        time.sleep(0.005)


def finish(program):
    try:
        report, _ = program.communicate(timeout=120)
    finally:
        program.kill()
    return program.returncode, report


def a_large_choir_is_moved_while_calls_time_out():
    service.reset(lambda call: 2 if call % 100 == 0 else 0)
    program = start(3000, "--rate 1000 --parallel 32 --timeout 1s")
    wait_for_calls(1000)
    announce(program, type="venue_change", id="r1", venue="Hall")
    assert finish(program) == (0, "Nobody is owed a message.\n")

    corrected_count = 0
    for n in range(3000):
        notice = f"Hi S{n}. There's a rehearsal (Monday): it's at "
        correction = f"Hi S{n}. Correction to the rehearsal (Monday): it's at Hall, not Crypt."
        inbox = service.inboxes[f"+{n}"]
        assert inbox in ([notice + "Hall."], [notice + "Crypt.", correction]), inbox
        corrected_count += len(inbox) - 1
    assert 1000 <= corrected_count < 3000, corrected_count


def a_signal_lets_calls_finish_even_if_the_log_is_closed():
    service.reset(lambda _: 2)
    program = start(3, "--parallel 2", stderr=subprocess.PIPE)
    wait_for_calls(2)
    program.stderr.close()  # Ctrl-C also ends a program that the log is piped to.
    program.stderr = None
    program.send_signal(signal.SIGINT)
    owed = "Still owed 1 message:\n- S2 (+2): r1 is at Crypt. No notice is confirmed.\n"
    result = finish(program)
    assert result == (1, owed), result
    assert service.call_count == 2


def a_backlog_of_input_is_not_dropped_at_a_signal():
    service.reset(lambda _: 0)
    rehearsal = dict(type="rehearsal", id="r1", when="Monday", venue="Crypt", sections=["alto"])
    changes = [dict(type="venue_change", id="r1", venue=f"Room {n}") for n in range(50_000)]
    lines = [rehearsal, *changes, {**rehearsal, "id": "r2"}]
    backlog = pathlib.Path("backlog.jsonl")
    backlog.write_text("".join(json.dumps(line) + "\n" for line in lines))
    with backlog.open() as stdin:
        program = launch(3000, "", stdin)
    wait_for_calls(1)
    program.send_signal(signal.SIGTERM)
    exit_code, report = finish(program)

    # How far it gets depends on the machine, but it has to reach the last line or say it didn't.
    was_all_read = report.count(": r2 is at Crypt.") == 3000
    assert exit_code == 1 and (was_all_read or "- the rest wasn't read" in report), report[-200:]


def a_second_run_has_keys_of_its_own():
    service.reset(lambda _: 0)
    for _ in range(2):
        assert finish(start(1, "")) == (0, "Nobody is owed a message.\n")
    notice = "Hi S0. There's a rehearsal (Monday): it's at Crypt."
    assert service.inboxes == {"+0": [notice, notice]}, service.inboxes


a_large_choir_is_moved_while_calls_time_out()
a_signal_lets_calls_finish_even_if_the_log_is_closed()
a_backlog_of_input_is_not_dropped_at_a_signal()
a_second_run_has_keys_of_its_own()
