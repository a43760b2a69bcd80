"""The steps that several scripts take: shutting off valves, and keeping time."""
import time

from harness import frame, receive

# How late a busy machine may make an answer. It's far less than any wait for the disk.
SLACK = 3


def for_each(kind, valves):
    """Returns an operator's command for each of these valves, to send all at once."""
    return b"".join(frame(type=kind, valve=valve) for valve in valves)


def outcome(operator):
    while not (status := receive(operator)).get("final"):
        pass

    return status["state"]


def shut_off(operator, name, valve, meter, closes_after=0):
    """Returns the outcome of a shutoff whose devices both work."""
    operator.sendall(frame(type="shut_off", valve=name))
    command = receive(valve)["challenge"]
    valve.sendall(frame(type="accept", challenge=command))
    time.sleep(closes_after)
    valve.sendall(frame(type="position", challenge=command, sequence=1, position="closed"))
    meter.sendall(frame(type="reading", challenge=receive(meter)["challenge"], flow=0))
    return outcome(operator)


def sleep_until(moment):
    time.sleep(max(moment - time.monotonic(), 0))


def check_time(what, began, seconds):
    """This has just happened, and was due so many seconds after that beginning."""
    taken = time.monotonic() - began
    assert seconds <= taken < seconds + SLACK, f"{what} came at {taken:.1f} s, and was due at {seconds} s"
