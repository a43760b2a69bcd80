#!/usr/bin/env python3
"""While the server retries a rename that takes 12 s to fail, a sound valve is confirmed on time."""
import time

from harness import answer, frame, sign_in, started
from strace import check_time, renames, shut_off

with started(["v0", "v1"], 128) as server:
    assert server.stdout.readline(), "the server didn't start"
    with sign_in("ann") as ann, sign_in("bob") as bob, sign_in("v1") as valve, sign_in("v1-meter") as meter:
        with renames(server, "error=EIO:delay_enter=12s"):
            ann.sendall(frame(type="keep_off", valve="v0"))
            assert answer(ann) == {"type": "rejected", "valve": "v0", "reason": "not_saved"}
            for _ in range(4):
                began = time.monotonic()
                assert (state := shut_off(bob, "v1", valve, meter, closes_after=2)) == "confirmed", state
                check_time("v1's outcome", began, 2)
