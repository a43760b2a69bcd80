#!/usr/bin/env python3
"""Whichever step of a save hangs, only the reply to the change waits.

It traces one save to find each system call that touches the data folder. Then it hangs a save at
each of them in turn, while an operator signs in and shuts off another valve.
"""
import collections
import contextlib
import itertools
import os
import re
import time

from harness import answer, frame, serving, sign_in
from steps import check_time, shut_off
from strace import tracing

CHANGES = itertools.cycle([("keep_off", "held"), ("release", "released")])


def steps_so_far(containing=""):
    """Returns each call in the trace as its name, and its number among its thread's of that name."""
    counts = collections.defaultdict(lambda: itertools.count(1))
    with open("trace") as trace:
        calls = [re.match(r"(\d+) +(\w+)\(.*", line) for line in trace]

    steps = [(call[2], next(counts[call[1], call[2]]), call[0]) for call in calls if call]
    return [(name, number) for name, number, line in steps if containing in line]


def change(ann):
    """Has ann place her hold or release it, and returns the reply that she's owed."""
    kind, reply = next(CHANGES)
    ann.sendall(frame(type=kind, valve="v0"))
    return reply


def wait_for(step):
    deadline = time.monotonic() + 30
    while step not in steps_so_far():
        assert time.monotonic() < deadline, f"the save never got to {step}"
        time.sleep(0.01)


with open("log", "w") as log, serving(["v0", "v1"], 512, stderr=log) as server, contextlib.ExitStack() as clients:
    ann, valve, meter = (clients.enter_context(sign_in(name)) for name in ["ann", "v1", "v1-meter"])
    with tracing(server):
        assert change(ann) == answer(ann)["type"]

    steps = steps_so_far(containing=os.path.abspath("data"))
    assert any(name.startswith("rename") for name, _ in steps), steps
    for name, number in steps:
        with tracing(server, "-e", f"trace={name}", "-e", f"inject={name}:delay_enter=10s:when={number}"):
            reply = change(ann)
            wait_for((name, number))
            began = time.monotonic()
            assert shut_off(clients.enter_context(sign_in("bo")), "v1", valve, meter) == "confirmed"
            check_time(f"with call {number} of {name} hung, v1's outcome", began, 0)

        assert answer(ann)["type"] == reply
