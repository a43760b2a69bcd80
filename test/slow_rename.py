#!/usr/bin/env python3
"""While a hold waits 40 s for a rename, shutoffs start, are measured and end on time."""
import time

from devices import playing
from harness import answer, frame, serving, sign_in
from steps import check_time, outcome, sleep_until
from strace import renames

VALVES = ["v0", "v1", "v2"]


def flow_of(valve):
    return 400 if valve == "v2" and time.monotonic() < began + 5 else 0


def send_at(second, operator, kind, valve):
    sleep_until(began + second)
    operator.sendall(frame(type=kind, valve=valve))


with serving(VALVES, 128) as server:
    with playing(VALVES, flow_of), sign_in("ann") as ann, sign_in("bo") as bo, renames(server, "delay_enter=40s"):
        ann.settimeout(60)
        began = time.monotonic()
        send_at(0, bo, "shut_off", "v2")
        send_at(1, ann, "keep_off", "v0")
        assert outcome(ann) == "confirmed"
        check_time("v0's outcome", began, 1)

        send_at(1.5, bo, "shut_off", "v1")
        assert outcome(bo) == "confirmed"
        check_time("v1's outcome", began, 1.5)
        assert outcome(bo) == "confirmed"
        check_time("v2's outcome", began, 5)
        assert answer(ann)["type"] == "held"
        check_time("held", began, 41)
