#!/usr/bin/env python3
"""Restarts the built directory when drains have taken all the room that its instances left."""
from helpers import ask, directory, drain, expect_all, find, up


def check_restart_with_most_drains():
    fleet = range(700_000, 700_100)
    with directory("restarted"):
        expect_all([up(number) for number in fleet], ["OK"])
        ask([drain(number) for number in range(600_000)])

    with directory("restarted"):
        expect_all([up(number) for number in fleet], ["OK"])
        assert ask([find(70)])[0][1] == "5"


if __name__ == "__main__":
    check_restart_with_most_drains()
