#!/usr/bin/env python3
"""The server starts only on a site that it can hold: every valve and meter, and 16 more. It can
still save when it's full.
"""
import contextlib
import itertools
import re
import resource
import shutil
import subprocess
import time

from harness import answer, connect, frame, hello, receive, serving, sign_in, started


def site(pairs):
    return [f"v{i}" for i in range(pairs)]


@contextlib.contextmanager
def signed_in(pairs, operators):
    names = site(pairs) + [f"{valve}-meter" for valve in site(pairs)] + ["ann"] * operators
    with contextlib.ExitStack() as clients:
        for name in names:
            clients.enter_context(sign_in(name))

        yield


def numbers_in_refusal(server):
    """Returns the connections that are needed, the room that there is, and the limit to ask for."""
    assert server.stdout.readline() == "", "the server started"
    assert server.wait() == 1
    complaint = server.stderr.read()
    found = re.search(r"needs (\d+) connections.* room for only (\d+).*ulimit -Hn\) to (\d+)", complaint)
    assert found, complaint
    return [int(number) for number in found.groups()]


def check_every_size(descriptors):
    """Each site is held in full until one is refused, and what the refusal says is true."""
    for pairs in itertools.count(1):
        with started(site(pairs), descriptors, stderr=subprocess.PIPE) as server:
            if not server.stdout.readline():
                needed, room, advice = numbers_in_refusal(server)
                break

            with signed_in(pairs, operators=16):
                pass

    assert room < needed == 2 * pairs + 16
    with serving(site(1), descriptors), signed_in(1, operators=room - 2), connect(hello("ann")) as extra:
        assert receive(extra) == {"type": "goodbye", "reason": "try_later"}

    with serving(site(pairs), advice), signed_in(pairs, operators=16):
        pass


def check_saves_when_full(pairs, crowd=0):
    """Every device and 16 operators sign in, then as many more as it takes, and a hold is saved.

    The crowd tries to get in just before the hold is placed.
    """
    with signed_in(pairs, operators=15), sign_in("ann") as ann, contextlib.ExitStack() as clients:
        while (reply := receive(clients.enter_context(connect(hello("ann")))))["type"] == "welcome":
            pass

        assert reply == {"type": "goodbye", "reason": "try_later"}
        for _ in range(crowd):
            clients.enter_context(connect(b""))

        ann.sendall(frame(type="keep_off", valve="v0"))
        assert (reply := answer(ann))["type"] == "held", reply


def check_low_limit(pairs, descriptors):
    """The server works in full, or advises a limit under which it does. Returns whether it started."""
    shutil.rmtree("data", ignore_errors=True)
    with started(site(pairs), descriptors, stderr=subprocess.PIPE) as server:
        if server.stdout.readline():
            check_saves_when_full(pairs)
            return True

        _, _, advice = numbers_in_refusal(server)

    with serving(site(pairs), advice):
        check_saves_when_full(pairs)

    return False


def check_no_descriptors():
    """A save that never gets a descriptor is given up after 5 s, and holds up no shutoff."""
    shutil.rmtree("data")
    with serving(site(2), 128) as server:
        with sign_in("ann") as ann, sign_in("v1") as valve:
            resource.prlimit(server.pid, resource.RLIMIT_NOFILE, (3, 128))
            began = time.monotonic()
            ann.sendall(frame(type="keep_off", valve="v0") + frame(type="shut_off", valve="v1"))
            assert receive(valve)["type"] == "close" and time.monotonic() - began < 4.9
            assert answer(ann) == {"type": "rejected", "valve": "v0", "reason": "not_saved"}
            assert time.monotonic() - began > 4.9


# This script holds the other end of each connection.
_, hard_limit = resource.getrlimit(resource.RLIMIT_NOFILE)
resource.setrlimit(resource.RLIMIT_NOFILE, (4096, hard_limit))

for pairs, least in [(1, 36), (2, 38), (7, 48)]:
    for descriptors in range(24, 49):
        assert check_low_limit(pairs, descriptors) == (descriptors >= least), (pairs, descriptors)

for descriptors in [36, 48, 64, 128]:
    shutil.rmtree("data")
    with serving(site(1), descriptors):
        check_saves_when_full(1, crowd=60)

check_no_descriptors()

for descriptors in [36, 44, 63, 128, 301]:
    check_every_size(descriptors)

with started(site(400), 1024, stderr=subprocess.PIPE) as server:
    assert numbers_in_refusal(server)[0] == 816

with serving(site(300), 1024), signed_in(300, operators=16):
    pass

with serving(site(600), 4096, soft_limit=1024), signed_in(600, operators=1):
    pass
