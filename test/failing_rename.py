#!/usr/bin/env python3
"""While the server retries a rename that takes 12 s to fail, a sound valve is confirmed on time."""
import time

from harness import answer, frame, serving, sign_in
from steps import check_time, shut_off
from strace import renames

with serving(["v0", "v1"], 128) as server:
    with sign_in("ann") as ann, sign_in("bo") as bo, sign_in("v1") as valve, sign_in("v1-meter") as meter:
        with renames(server, "error=EIO:delay_enter=12s"):
            ann.sendall(frame(type="keep_off", valve="v0"))
            assert answer(ann) == {"type": "rejected", "valve": "v0", "reason": "not_saved"}
            for _ in range(4):
                began = time.monotonic()
                assert (state := shut_off(bo, "v1", valve, meter, closes_after=2)) == "confirmed", state
                check_time("v1's outcome", began, 2)
