#!/usr/bin/env python3
"""Plays an operator, a valve and its meter against a running server, and prints what they say.

    play.py PORT [works | refuses | leaks | valve-quiet | meter-quiet]
"""
import asyncio
import itertools
import json
import sys

STORIES = ["works", "refuses", "leaks", "valve-quiet", "meter-quiet"]


class Client:
    def __init__(self, name):
        self.name = name

    async def sign_in(self, port):
        self.reader, self.writer = await asyncio.open_connection("127.0.0.1", port)
        self.send(type="hello", token=f"demo-token-for-{self.name}")
        await self.receive()
        return self

    def send(self, **message):
        body = json.dumps(message, separators=(",", ":")).encode()
        print(f"{self.name:>11} -> {body.decode()}")
        self.writer.write(len(body).to_bytes(4, "big") + body)

    async def receive(self):
        size = int.from_bytes(await self.reader.readexactly(4), "big")
        body = await self.reader.readexactly(size)
        print(f"{self.name:>11} <- {body.decode()}")
        return json.loads(body)


async def play_valve(valve, story):
    challenge = (await valve.receive())["challenge"]
    if story == "refuses":
        return valve.send(type="refuse", challenge=challenge, reason="manual override is on")

    valve.send(type="accept", challenge=challenge)
    if story == "valve-quiet":
        return

    for sequence, position in enumerate(["closing", "closed"]):
        await asyncio.sleep(0.5)
        valve.send(type="position", challenge=challenge, sequence=sequence, position=position)


async def play_meter(meter, story):
    for flow in itertools.repeat(9000) if story == "leaks" else [9000, 400, 0]:
        challenge = (await meter.receive())["challenge"]
        if story != "meter-quiet":
            meter.send(type="reading", challenge=challenge, flow=flow)


async def play(port, story):
    ann, valve, meter = [await Client(name).sign_in(port) for name in ["ann", "riser", "riser-meter"]]
    devices = [asyncio.create_task(part) for part in [play_valve(valve, story), play_meter(meter, story)]]
    ann.send(type="shut_off", valve="riser")
    while True:
        message = await ann.receive()
        if message.get("final") or message["type"] in ["rejected", "goodbye"]:
            break

    for device in devices:
        device.cancel()


if __name__ == "__main__":
    match sys.argv[1:]:
        case [port] if port.isdigit():
            asyncio.run(play(int(port), "works"))
        case [port, story] if port.isdigit() and story in STORIES:
            asyncio.run(play(int(port), story))
        case _:
            sys.exit(__doc__)
