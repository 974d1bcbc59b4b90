#!/usr/bin/env python3
"""Pauses the built directory for long enough that every instance expires.

The real system wakes it with the buffered datagrams before its timer, which a scene doesn't do.
"""
import signal
import time

from helpers import FLEET, ask, connect, directory, expect_all, find, tagged, up


def offered():
    [[freshness, count, *_]] = ask([find()])
    return freshness, int(count)


def check_pause():
    with directory("paused") as process, connect() as client:
        for _ in range(30):
            expect_all([up(number) for number in FLEET], ["OK"])
            if offered() == ("FRESH", 5):
                break
            time.sleep(1)
        assert offered() == ("FRESH", 5)

        # A long pause overflows the socket's buffer. Here it has kept a bare majority's heartbeats.
        time.sleep(0.1)
        process.send_signal(signal.SIGSTOP)
        for number in FLEET[:3]:
            client.send(tagged(up(number), "buffered"))
        time.sleep(11)
        process.send_signal(signal.SIGCONT)

        time.sleep(0.2)
        assert offered() == ("STALE", 5), offered()


if __name__ == "__main__":
    check_pause()
