"""Stands in for a slow disk, by having strace hold up a running server's system calls."""
import contextlib
import os
import shutil
import subprocess
import sys


def skip(reason):
    with open(os.environ["SKIP_FILE"], "w") as file:
        file.write(reason)

    sys.exit(0)


@contextlib.contextmanager
def tracing(server, *options):
    """Traces all of the server's threads into the file "trace". Leaving lets any held call go on."""
    if not shutil.which("strace"):
        skip("strace isn't installed")

    with subprocess.Popen(["strace", "-f", "-y", "-o", "trace", *options, "-p", str(server.pid)], stderr=subprocess.PIPE, text=True) as strace:
        try:
            if "attached" not in (said := strace.stderr.readline()):
                skip(said)

            yield
        finally:
            strace.kill()


def renames(server, fault):
    return tracing(server, "-e", "trace=/^rename", "-e", f"inject=/^rename:{fault}")
