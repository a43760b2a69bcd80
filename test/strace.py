"""Stands in for a slow disk, by having strace hold up a running server's system calls."""
import contextlib
import os
import shutil
import subprocess
import sys
import time

from harness import frame, receive

# How late a busy machine may make an answer. It's far less than any wait for the disk.
SLACK = 3


def skip(reason):
    with open(os.environ["SKIP_FILE"], "w") as file:
        file.write(reason)

    sys.exit(0)


@contextlib.contextmanager
def tracing(server, *options):
    """Traces all of the server's threads into the file "trace". Leaving lets any held call go on."""
    if not shutil.which("strace"):
        skip("strace isn't installed")

    with subprocess.Popen(["strace", "-f", "-y", "-o", "trace", *options, "-p", str(server.pid)], stderr=subprocess.PIPE, text=True) as strace:
        try:
            if "attached" not in (said := strace.stderr.readline()):
                skip(said)

            yield
        finally:
            strace.kill()


def renames(server, fault):
    return tracing(server, "-e", "trace=/^rename", "-e", f"inject=/^rename:{fault}")


def outcome(operator):
    while not (status := receive(operator)).get("final"):
        pass

    return status["state"]


def shut_off(operator, name, valve, meter, closes_after=0):
    """Returns the outcome of a shutoff whose devices both work."""
    operator.sendall(frame(type="shut_off", valve=name))
    command = receive(valve)["challenge"]
    valve.sendall(frame(type="accept", challenge=command))
    time.sleep(closes_after)
    valve.sendall(frame(type="position", challenge=command, sequence=1, position="closed"))
    meter.sendall(frame(type="reading", challenge=receive(meter)["challenge"], flow=0))
    return outcome(operator)


def check_time(what, began, seconds):
    """This has just happened, and was due so many seconds after that beginning."""
    taken = time.monotonic() - began
    assert seconds <= taken < seconds + SLACK, f"{what} came at {taken:.1f} s, and was due at {seconds} s"
