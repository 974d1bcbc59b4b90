#!/usr/bin/env python3
"""Floods the built directory with costly lookups, faster than it answers them.

Announcements have to get through all the same.
"""
import threading
import time

from helpers import connect, directory, drain, expect_all, find, tagged, up


def check_flood_of_lookups():
    is_done = threading.Event()

    def flood():
        request = tagged(find(), "flood")
        with connect() as client:
            for _ in range(30_000):
                for _ in range(20):
                    client.send(request)
                if is_done.wait(0.001):
                    return

    with directory("flooded"):
        expect_all([up(number) for number in range(10_000)], ["OK"])
        flooder = threading.Thread(target=flood)
        flooder.start()
        try:
            time.sleep(1)
            expect_all([up(number) for number in range(10_000)], ["OK"])
            expect_all([drain(number) for number in range(1000)], ["OK"])
        finally:
            is_done.set()
            flooder.join()


if __name__ == "__main__":
    check_flood_of_lookups()
