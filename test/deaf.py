#!/usr/bin/env python3
"""A device that stops reading, and signs in again and again, mustn't take other clients' places.

The server gets so few file descriptors that the device's old connections would fill it.
"""
import contextlib
import socket

from harness import frame, serving, sign_in
from steps import shut_off

DESCRIPTORS = 128
STALE = "00000000-0000-0000-0000-000000000000"


def jam(name, stray):
    """Signs in, and sends strays until the server stops taking them. It reads none of the replies."""
    client = sign_in(name)
    client.settimeout(0.05)
    with contextlib.suppress(socket.timeout):
        while True:
            client.sendall(stray * 100)

    return client


def check_shutoff(name):
    with sign_in("ann") as ann, sign_in(name) as valve, sign_in(f"{name}-meter") as meter:
        assert (state := shut_off(ann, name, valve, meter)) == "confirmed", f"{name} ended as {state}"


for name, stray in [
    ("riser", frame(type="accept", challenge=STALE)),
    ("riser-meter", frame(type="reading", challenge=STALE, flow=0)),
]:
    with serving(["riser", "garden"], DESCRIPTORS):
        jammed = [jam(name, stray) for _ in range(DESCRIPTORS)]
        check_shutoff("garden")
        check_shutoff("riser")
        for client in jammed:
            client.close()
