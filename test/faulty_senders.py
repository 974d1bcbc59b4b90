#!/usr/bin/env python3
"""Sends the built directory what wrong clocks and wrong encodings produce, at the largest sizes."""
import time

from helpers import STARTED, ask, connect, directory, expect_all, up


def check_every_instance_is_succeeded():
    fleet = range(100_000)
    with directory("succeeded"):
        expect_all([up(n, started=STARTED + 120_000, ahead_ms=120_000) for n in fleet], ["OK"])

    # A list that's restored and unheard is kept, however long the rest takes.
    with directory("succeeded"):
        time.sleep(10)
        expect_all([up(number) for number in fleet], ["OK"])

    with directory("succeeded"):
        for reply in ask([f"LIST {service:0128}" for service in range(10)]):
            assert set(reply[4::5]) == {str(STARTED)}, reply


def check_largest_datagrams_of_stray_bytes():
    with directory("stray"), connect() as client:
        client.settimeout(10)
        for command in b"UP DRAIN FIND SERVICES LIST ZONES CLOSE OPEN GONE".split():
            for byte in range(0x80, 0x100):
                for filler in [bytes([byte]), bytes([byte]) + b" "]:
                    client.send((command + b" t " + filler * 508)[:508])
                    assert client.recv(2000) == b"ERR t malformed\n"


if __name__ == "__main__":
    check_every_instance_is_succeeded()
    check_largest_datagrams_of_stray_bytes()
