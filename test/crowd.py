#!/usr/bin/env python3
"""Clients that were told goodbye, and go on sending, mustn't take up the places of other clients.

The server gets so few file descriptors that the crowd would fill it.
"""
import contextlib

from harness import connect, frame, hello, receive, serving, sign_in

DESCRIPTORS = 128


def as_valve(message):
    client = sign_in("riser")
    client.sendall(message)
    return client


def replaced_valve():
    client = sign_in("riser")
    sign_in("riser").close()
    return client


# Each way that a client can get a goodbye at once, with a token and without.
MISBEHAVIORS = [
    ("not_signed_in", lambda: connect(frame(type="ping"))),
    ("bad_token", lambda: connect(hello("eve"))),
    ("bad_message", lambda: connect(frame())),
    ("too_long", lambda: connect(b"\0\1\0\0")),
    ("bad_message", lambda: as_valve(frame())),
    ("too_long", lambda: as_valve(b"\0\1\0\0")),
    ("not_allowed", lambda: as_valve(hello("riser"))),
    ("replaced", replaced_valve),
]


def check_crowd(reason, misbehave):
    crowd = []
    for _ in range(DESCRIPTORS):
        crowd.append(misbehave())
        reply = receive(crowd[-1])
        assert reply == {"type": "goodbye", "reason": reason}, f"{reply} in a crowd of {reason}"
        for client in crowd:
            with contextlib.suppress(ConnectionError):
                client.send(b" ")

    sign_in("ann").close()
    for client in crowd:
        client.close()


with serving(["riser"], DESCRIPTORS):
    for reason, misbehave in MISBEHAVIORS:
        check_crowd(reason, misbehave)
