#!/usr/bin/env python3
"""An operator on a slow link holds many leaking valves, and her commands don't wait for her news.

It takes over two minutes, so the gate leaves it out. Run it like those in test/: in an empty
folder, with the program's path in PROGRAM and a free port in PORT.
"""
import collections
import concurrent.futures
import contextlib
import itertools
import os
import resource
import shutil
import sys
import time

sys.path.insert(0, os.path.join(os.path.dirname(__file__), "..", "test"))

from devices import playing
from harness import answer, frame, receive, serving, sign_in
from steps import for_each, sleep_until

_, DESCRIPTORS = resource.getrlimit(resource.RLIMIT_NOFILE)
resource.setrlimit(resource.RLIMIT_NOFILE, (DESCRIPTORS, DESCRIPTORS))
STATES = ["commanded", "accepted", "measuring", "still_flowing"]


class SlowLink:
    """Reads from a client at so many bytes a second."""

    def __init__(self, client, rate):
        self.client, self.rate, self.free_at = client, rate, time.monotonic()

    def recv(self, size):
        time.sleep(max(self.free_at - time.monotonic(), 0))
        data = self.client.recv(size)
        self.free_at += len(data) / self.rate
        return data


@contextlib.contextmanager
def site(valves, drain_seconds=None):
    """Every meter but that of the valve "dry" reads between 380 and 420, differently each time."""
    flows = collections.defaultdict(lambda: itertools.cycle(range(380, 421)), dry=itertools.repeat(0))
    shutil.rmtree("data", ignore_errors=True)
    with open("log", "w") as log, serving(valves, DESCRIPTORS, stderr=log, drain_seconds=drain_seconds):
        with playing(valves, lambda valve: next(flows[valve])) as commanded_at:
            with sign_in("ann") as ann, sign_in("bo") as bo, concurrent.futures.ThreadPoolExecutor() as pool:
                yield ann, bo, commanded_at, pool


def read_first_requests(link, valves):
    """Reads until each valve's first request has ended, and returns the steps that it took."""
    steps, running = {valve: [] for valve in valves}, set(valves)
    while running:
        message = receive(link)
        if message["valve"] in running:
            steps[message["valve"]].append(message.get("state", message["type"]))
            if message.get("final"):
                running.remove(message["valve"])

    return steps


def check_many_commands():
    valves = [f"v{i}" for i in range(2_000)]
    with site(valves) as (ann, bo, commanded_at, pool):
        began = time.monotonic()
        news = pool.submit(read_first_requests, SlowLink(ann, 125_000), valves)
        pool.submit(ann.sendall, for_each("keep_off", valves))
        sleep_until(began + 10)
        closes = len(commanded_at)
        bo.sendall(frame(type="holds"))
        while (reply := answer(bo))["type"] == "held":
            pass

        if closes != 2_000 or reply["count"] != 2_000:
            ann.close()
            sys.exit(f"after 10 s, {closes} valves had had a command, and {reply['count']} were held")

        for steps in news.result().values():
            steps.remove("held")
            assert [step for step, _ in itertools.groupby(steps)] == ["started"] + STATES, steps


def check_later_command():
    valves = [f"v{i}" for i in range(500)]
    with site(valves + ["dry"], drain_seconds=80) as (ann, bo, commanded_at, _):
        began, link = time.monotonic(), SlowLink(ann, 16_000)
        ann.sendall(for_each("keep_off", valves))
        while time.monotonic() < began + 45:
            receive(link)

        ann.sendall(frame(type="shut_off", valve="dry"))
        while time.monotonic() < began + 47:
            receive(link)

        assert "dry" in commanded_at and commanded_at["dry"] < began + 46, "the command waited"
        bo.sendall(frame(type="watch", valve="dry"))
        assert receive(bo)["state"] == "confirmed"


check_many_commands()
check_later_command()
