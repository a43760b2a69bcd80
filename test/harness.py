"""Runs the built server under a limit on file descriptors, and plays its clients.

A script runs in an empty folder, with the program's path in PROGRAM and a free port in PORT.
"""
import contextlib
import json
import os
import resource
import socket
import subprocess

PORT = int(os.environ["PORT"])


def token_of(name):
    return f"{name}-0123456789abcdef"


@contextlib.contextmanager
def started(valves, descriptors, soft_limit=None, stderr=None, drain_seconds=None):
    """Starts a server for ann, bo, these valves, and a meter for each, such as riser-meter."""
    pairs = {valve: f"{valve}-meter" for valve in valves}
    timed = {valve: {"meter": meter, "drain_seconds": drain_seconds} for valve, meter in pairs.items()}
    with open("pairs.json", "w") as file:
        json.dump(timed if drain_seconds else pairs, file)

    with open("tokens", "w") as file:
        for role, names in enumerate([["ann", "bo"], pairs.keys(), pairs.values()], start=1):
            for name in names:
                print(name, role, token_of(name), file=file)

    server = subprocess.Popen(
        [os.environ["PROGRAM"], "--listen", f"127.0.0.1:{PORT}", "--tokens", "tokens", "--pairs", "pairs.json", "--data", "data"],
        stdout=subprocess.PIPE,
        stderr=stderr,
        text=True,
        preexec_fn=lambda: resource.setrlimit(resource.RLIMIT_NOFILE, (soft_limit or descriptors, descriptors)),
    )
    with server:
        try:
            yield server
        finally:
            server.kill()


@contextlib.contextmanager
def serving(valves, descriptors, **options):
    """Like started, but waits until the server is listening."""
    with started(valves, descriptors, **options) as server:
        assert server.stdout.readline(), "the server didn't start"
        yield server


def frame(**message):
    body = json.dumps(message).encode()
    return len(body).to_bytes(4, "big") + body


def hello(name):
    return frame(type="hello", token=token_of(name))


def read_exact(client, size):
    data = b""
    while len(data) < size:
        more = client.recv(size - len(data))
        assert more, "the server closed the connection"
        data += more

    return data


def receive(client):
    size = int.from_bytes(read_exact(client, 4), "big")
    return json.loads(read_exact(client, size))


def answer(client):
    """Returns an operator's next message that isn't about a request."""
    while (reply := receive(client))["type"] in ["started", "status"]:
        pass

    return reply


def connect(opening):
    client = socket.create_connection(("127.0.0.1", PORT), timeout=30)
    client.sendall(opening)
    return client


def sign_in(name):
    client = connect(hello(name))
    reply = receive(client)
    assert reply["type"] == "welcome", f"{name} was told {reply}"
    return client
