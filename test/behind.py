#!/usr/bin/env python3
"""An operator's commands are carried out until she's 100,000 messages behind. One who keeps up may
send more than that at once.
"""
import subprocess
import threading

from harness import answer, frame, read_exact, receive, serving, sign_in
from steps import for_each

HELD = [f"v{i}" for i in range(100)]


def check_limit():
    with sign_in("ann") as ann, sign_in("bo") as bo, sign_in("garden") as valve:
        bo.sendall(for_each("keep_off", HELD))
        assert all(answer(bo)["type"] == "held" for _ in HELD)

        # Each listing is 201 messages.
        ann.sendall(frame(type="holds") * 497 + frame(type="shut_off", valve="garden"))
        assert receive(valve)["type"] == "close"

        # What she hasn't been sent by then is dropped, so that her goodbye doesn't wait for it.
        ann.sendall(frame(type="holds") * 1_000)
        count = 0
        while (message := receive(ann))["type"] != "goodbye":
            count += 1

        assert message["reason"] == "too_slow" and count < 100_000, (message, count)


def check_flood():
    pong = b'\0\0\0\x0f{"type":"pong"}'
    with sign_in("ann") as ann:
        sender = threading.Thread(target=ann.sendall, args=[frame(type="ping") * 200_000])
        sender.start()
        for _ in range(20):
            assert read_exact(ann, len(pong) * 10_000) == pong * 10_000

        sender.join()


with serving(HELD + ["garden"], 512, stderr=subprocess.DEVNULL):
    check_limit()
    check_flood()
