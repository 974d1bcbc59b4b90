#!/usr/bin/env python3
"""Hangs the built directory's disk, by having strace hold up its system calls.

A scene can't show this, since its own clock stops whenever the store's core does.
"""
import contextlib
import os
import pathlib
import shutil
import subprocess
import sys
import time

from helpers import FLEET, ask, connect, directory, drain, expect_all, find, tagged, up


def skip(reason):
    pathlib.Path(os.environ["SKIP_FILE"]).write_text(reason)
    sys.exit(0)


@contextlib.contextmanager
def hanging(process, calls):
    """Holds up these calls until the block ends, and gives a test for whether one has been made."""
    if not shutil.which("strace"):
        skip("strace isn't installed")
    trace = pathlib.Path("trace")
    command = ["strace", "-f", "-p", str(process.pid), "-o", trace, "-e", f"trace={calls}"]
    command += ["-e", f"inject={calls}:delay_enter=60000000"]
    tracer = subprocess.Popen(command, stderr=subprocess.PIPE, text=True)
    try:
        greeting = tracer.stderr.readline()
        if "Operation not permitted" in greeting:
            skip("strace isn't allowed to attach")
        assert "attached" in greeting, greeting
        yield lambda: "(" in trace.read_text()
    finally:
        tracer.kill()
        tracer.wait()


def send_unconfirmed(client, requests):
    for request in requests:
        client.send(tagged(request, "unconfirmed"))


def drain_until(client, has_hung):
    """Enough drains make the store tidy its files. The fleet has to be heard all the while."""
    for first in range(10_000, 310_000, 50):
        send_unconfirmed(client, [drain(number) for number in range(first, first + 50)])
        expect_all([up(number) for number in FLEET], ["OK"])
        if has_hung():
            return
    raise AssertionError("the store never made the call")


def check_only_confirmations_wait(calls):
    with directory(f"hung at {calls.strip('%/^')}") as process, connect() as client:
        with hanging(process, calls) as has_hung:
            drain_until(client, has_hung)
            expect_all([up(number) for number in FLEET], ["OK"])
            assert ask([find()])[0][1] == "5"

            send_unconfirmed(client, [drain(FLEET[0])])
            assert ask([find()])[0][1] == "4"

        expect_all([drain(FLEET[0])], ["OK"])


def check_saving_catches_up():
    with directory("caught up", is_killed=True) as process:
        with hanging(process, "fsync,fdatasync") as has_hung:
            expect_all([up(FLEET[0])], ["OK"])
            for _ in range(100):
                if has_hung():
                    break
                time.sleep(0.1)
            assert has_hung()

            expect_all([up(number) for number in FLEET], ["OK"])
            assert ask([find()])[0][1] == "5"

        time.sleep(6)

    with directory("caught up"):
        assert ask([find()])[0][:2] == ["STALE", "5"]


if __name__ == "__main__":
    # Each way that the store uses the disk. %file is every call that takes a file's name.
    for calls in ["fsync", "fdatasync", "/^pwrite", "ftruncate", "%file"]:
        check_only_confirmations_wait(calls)
    check_saving_catches_up()
