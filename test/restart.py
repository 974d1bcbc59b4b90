#!/usr/bin/env python3
"""Restarts the built directory at its limits."""
import time

from helpers import STARTED, ask, directory, drain, expect_all, find, up


def expect_listed(numbers, started):
    """Only a listed instance makes an earlier one outdated, and asking doesn't count as hearing it.

    The earlier one's clock is a minute ahead, or it would take a silent instance's place.
    """
    requests = [up(number, started=started - 1, ahead_ms=60_000) for number in numbers]
    expect_all(requests, ["ERR", "outdated"])


def subsets():
    return ask([find(service) for service in range(10)])


def check_largest_list():
    """There are 100,000 instances and 500,000 drains."""
    # Most of the list stays silent, so nobody is dropped however long this takes.
    silent, busy = range(60_000), range(60_000, 100_000)
    with directory("largest"):
        expect_all([up(number) for number in silent], ["OK"])
        time.sleep(6)
        expect_all([drain(number) for number in range(100_000, 600_000)], ["OK"])
        expect_all([up(number) for number in busy], ["OK"])
        before = subsets()

    with directory("largest", is_killed=True):
        assert subsets() == before and all(reply[:2] == ["STALE", "5"] for reply in before)
        expect_listed(range(100_000), STARTED)
        expect_all([up(600_000)], ["ERR", "full"])

        # Drains are confirmed in the middle of a mass replacement.
        requests = [up(number, started=STARTED + 1) for number in busy]
        requests[::1000] = [drain(number) for number in busy[::1000]]
        expect_all(requests, ["OK"])
        before = subsets()
        time.sleep(5)

    with directory("largest"):
        assert subsets() == before
        expect_listed([number for number in busy if number % 1000], STARTED + 1)
        expect_all([up(number) for number in busy[::1000]], ["ERR", "drained"])


def check_restart_with_most_drains():
    """Drains have taken all the room that the instances left."""
    fleet = range(700_000, 700_100)
    with directory("restarted"):
        expect_all([up(number) for number in fleet], ["OK"])
        ask([drain(number) for number in range(600_000)])

    with directory("restarted"):
        expect_all([up(number) for number in fleet], ["OK"])
        assert ask([find(70)])[0][1] == "5"


if __name__ == "__main__":
    check_largest_list()
    check_restart_with_most_drains()
