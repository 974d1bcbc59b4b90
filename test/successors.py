#!/usr/bin/env python3
"""Gives each of 100,000 crashed instances, whose clocks were ahead, a successor."""
import time

from helpers import STARTED, ask, directory, expect_all, up


def check_every_instance_is_succeeded():
    fleet = range(100_000)
    with directory("succeeded"):
        expect_all([up(n, started=STARTED + 120_000, ahead_ms=120_000) for n in fleet], ["OK"])

    # A list that's restored and unheard is kept, however long the rest takes.
    with directory("succeeded"):
        time.sleep(10)
        expect_all([up(number) for number in fleet], ["OK"])

    with directory("succeeded"):
        for reply in ask([f"LIST {service:0128}" for service in range(10)]):
            assert set(reply[4::5]) == {str(STARTED)}, reply


if __name__ == "__main__":
    check_every_instance_is_succeeded()
