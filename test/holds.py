#!/usr/bin/env python3
"""Holds every valve of the largest site that this machine has room for, on a real disk, and kills
the server. The holds of two such sites then share the folder.
"""
import os
import resource
import shutil
import threading

from harness import answer, frame, receive, serving, sign_in
from steps import for_each

_, DESCRIPTORS = resource.getrlimit(resource.RLIMIT_NOFILE)
VALVES = min(10_000, DESCRIPTORS // 3)


def ask_all(kind, valves):
    """Sends a message for each valve without waiting, and returns the answers."""
    with sign_in("ann") as ann:
        sender = threading.Thread(target=ann.sendall, args=[for_each(kind, valves)])
        sender.start()
        answers = [answer(ann) for _ in valves]
        sender.join()
        return answers


def listing():
    """Returns the holds, and the valves that have a request."""
    with sign_in("ann") as ann:
        ann.sendall(frame(type="holds"))
        replies = {"held": [], "status": []}
        while (reply := receive(ann))["type"] != "end_of_holds":
            replies[reply["type"]].append(reply)

        assert reply["count"] == len(replies["held"])
        return replies["held"], [status["valve"] for status in replies["status"]]


def check_largest_sites():
    east, west = ([f"{side}{i}".ljust(58, "x") for i in range(VALVES)] for side in ["east", "west"])
    held = []
    for site in [east, west]:
        with serving(site, DESCRIPTORS):
            held += ask_all("keep_off", site)

    with open("log", "w") as log, serving(east, DESCRIPTORS, stderr=log):
        assert listing() == (sorted(held, key=lambda hold: hold["valve"]), sorted(east))
        released = [{"type": "released", "valve": valve, "by": "ann"} for valve in east + west]
        assert ask_all("release", east + west) == released

    with open("log") as log:
        logged = log.read()
        assert logged.count("started by the hold on east") == logged.count("it starts nothing") == VALVES

    with serving(east, DESCRIPTORS):
        assert listing() == ([], [])


def check_lost_folder():
    with serving(["riser", "garden"], 128):
        assert ask_all("keep_off", ["riser"])[0]["type"] == "held"
        shutil.rmtree("data")
        assert ask_all("keep_off", ["garden"]) == [{"type": "rejected", "valve": "garden", "reason": "not_saved"}]
        os.mkdir("data")
        assert ask_all("keep_off", ["garden"])[0]["type"] == "held"

    with serving(["riser", "garden"], 128):
        assert listing()[1] == ["garden", "riser"]


check_largest_sites()
check_lost_folder()
