#!/usr/bin/env python3
"""Fills the built directory up to each of its limits."""
from helpers import STARTED, ask, directory, drain, expect_all, find, now, up


def check_largest_directory():
    with directory("largest"):
        expect_all([up(number) for number in range(100_000)], ["OK"])
        expect_all([up(100_000)], ["ERR", "full"])
        [[_, *offers]] = ask([find()])
        assert offers[0] == "5" and len(set(offers[1::3])) == 5
        assert ask([f"{find()} 16"])[0][1:] == offers  # Only five of the longest lines fit.
        expect_all([drain(number) for number in range(10_000)], ["OK"])
        assert ask([find()])[0][1] == "0"

    with directory("largest"):
        expect_all([up(number) for number in range(10_000)], ["ERR", "drained"])


def check_largest_service():
    with directory("service"):
        expect_all([up(number) for number in range(10_000)], ["OK"])
        expect_all([up(10_000, service=0)], ["ERR", "full"])
        expect_all([up(10_000, service=1), up(0)], ["OK"])

        # A drain makes room for exactly one more.
        expect_all([drain(0)], ["OK"])
        expect_all([up(10_000, service=0)], ["OK"])
        expect_all([up(10_001, service=0)], ["ERR", "full"])


def check_most_places():
    """The largest service, with short lines, in the most zones. All but two are then closed."""
    sent = now()
    beats = [f"10.0.{n // 100}.{n % 100}:80 {STARTED} {sent} z{n % 1002}" for n in range(10_000)]
    with directory("places"):
        expect_all([f"UP s {beat} 100" for beat in beats], ["OK"])
        expect_all([f"CLOSE z{zone} {sent}" for zone in range(2, 1002)], ["OK"])

    # A list that's restored and unheard is kept, however long the rest takes.
    with directory("places"):
        fewer = set()
        replies = ask([f"FIND s web z0 2000 {places}" for places in range(2, 17)])
        for places, [_, count, *offers] in enumerate(replies, 2):
            assert int(count) == len(set(offers[::3])) == places and fewer < set(offers[::3])
            assert offers[1::3] == ["z0"] * (places // 2) + ["z1"] * (places - places // 2)
            fewer = set(offers[::3])


def check_most_drains():
    """The listed instance is the only one, so its silence is doubted however long this takes."""
    listed, newcomer = 599_999, 600_000
    with directory("drains"):
        expect_all([up(listed)], ["OK"])
        expect_all([drain(number) for number in range(listed)], ["OK"])
        expect_all([drain(newcomer), up(newcomer)], ["ERR", "full"])
        expect_all([drain(0), up(listed)], ["OK"])
        assert ask([find(59)])[0][1] == "1"

        expect_all([drain(listed)], ["OK"])
        assert ask([find(59)])[0][1] == "0"

    # Every drain comes back, including the listed instance's.
    with directory("drains"):
        expect_all([up(number) for number in range(listed + 1)], ["ERR", "drained"])
        expect_all([drain(newcomer), up(newcomer)], ["ERR", "full"])


if __name__ == "__main__":
    check_largest_directory()
    check_largest_service()
    check_most_places()
    check_most_drains()
