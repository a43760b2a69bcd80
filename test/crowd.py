#!/usr/bin/env python3
"""Clients that were told goodbye, and go on sending, mustn't take up the places of other clients.

It runs in an empty folder, with the program's path in PROGRAM and a free port in PORT. The server
gets so few file descriptors that the crowd would fill it.
"""
import contextlib
import json
import os
import resource
import socket
import subprocess

DESCRIPTORS = 128
PORT = int(os.environ["PORT"])


def frame(**message):
    body = json.dumps(message).encode()
    return len(body).to_bytes(4, "big") + body


def hello(name):
    return frame(type="hello", token=f"{name}-0123456789abcdef")


def receive(client):
    size = int.from_bytes(client.recv(4, socket.MSG_WAITALL), "big")
    return json.loads(client.recv(size, socket.MSG_WAITALL))


def connect(opening):
    client = socket.create_connection(("127.0.0.1", PORT), timeout=30)
    client.sendall(opening)
    return client


def sign_in(name):
    client = connect(hello(name))
    reply = receive(client)
    assert reply["type"] == "welcome", f"{name} was told {reply}"
    return client


def as_valve(message):
    client = sign_in("riser")
    client.sendall(message)
    return client


def replaced_valve():
    client = sign_in("riser")
    sign_in("riser").close()
    return client


# Each way that a client can get a goodbye at once, with a token and without.
MISBEHAVIORS = [
    ("not_signed_in", lambda: connect(frame(type="ping"))),
    ("bad_token", lambda: connect(hello("eve"))),
    ("bad_message", lambda: connect(frame())),
    ("too_long", lambda: connect(b"\0\1\0\0")),
    ("bad_message", lambda: as_valve(frame())),
    ("too_long", lambda: as_valve(b"\0\1\0\0")),
    ("not_allowed", lambda: as_valve(hello("riser"))),
    ("replaced", replaced_valve),
]


def check_crowd(reason, misbehave):
    crowd = []
    for _ in range(DESCRIPTORS):
        crowd.append(misbehave())
        reply = receive(crowd[-1])
        assert reply == {"type": "goodbye", "reason": reason}, f"{reply} in a crowd of {reason}"
        for client in crowd:
            with contextlib.suppress(ConnectionError):
                client.send(b" ")

    sign_in("ann").close()
    for client in crowd:
        client.close()


def main():
    with open("tokens", "w") as tokens:
        for name, role in [("ann", 1), ("riser", 2), ("riser-meter", 3)]:
            print(name, role, f"{name}-0123456789abcdef", file=tokens)

    with open("pairs.json", "w") as pairs:
        json.dump({"riser": "riser-meter"}, pairs)

    server = subprocess.Popen(
        [os.environ["PROGRAM"], "--listen", f"127.0.0.1:{PORT}", "--tokens", "tokens", "--pairs", "pairs.json"],
        stdout=subprocess.PIPE,
        preexec_fn=lambda: resource.setrlimit(resource.RLIMIT_NOFILE, (DESCRIPTORS, DESCRIPTORS)),
    )
    try:
        assert server.stdout.readline(), "the server didn't start"
        for reason, misbehave in MISBEHAVIORS:
            check_crowd(reason, misbehave)
    finally:
        server.kill()
        server.wait()


main()
