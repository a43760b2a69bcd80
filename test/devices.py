"""Plays many valves and meters at once, on a thread of their own."""
import contextlib
import selectors
import threading
import time

from harness import frame, receive, sign_in


@contextlib.contextmanager
def playing(valves, flow_of):
    """Each valve accepts and reads closed at once, and its meter answers at once with flow_of(valve).

    Yields the time of each valve's first command, as they come.
    """
    commanded_at = {}
    is_over = threading.Event()

    def reply(valve, message):
        challenge = message["challenge"]
        if message["type"] == "close":
            commanded_at.setdefault(valve, time.monotonic())
            return frame(type="accept", challenge=challenge) + frame(type="position", challenge=challenge, sequence=1, position="closed")

        return frame(type="reading", challenge=challenge, flow=flow_of(valve)) if message["type"] == "measure" else b""

    def play():
        while not is_over.is_set():
            for key, _ in devices.select(0.1):
                key.fileobj.sendall(reply(key.data, receive(key.fileobj)))

    with selectors.DefaultSelector() as devices, contextlib.ExitStack() as stack:
        for valve in valves:
            for name in [valve, f"{valve}-meter"]:
                devices.register(stack.enter_context(sign_in(name)), selectors.EVENT_READ, valve)

        player = threading.Thread(target=play)
        player.start()
        stack.callback(player.join)
        stack.callback(is_over.set)
        yield commanded_at
