#!/usr/bin/env python3
"""Sends the built directory the largest datagrams of bytes that aren't ASCII."""
from helpers import connect, directory


def check_largest_datagrams_of_stray_bytes():
    with directory("stray"), connect() as client:
        client.settimeout(10)
        for command in b"UP DRAIN FIND SERVICES LIST ZONES CLOSE OPEN GONE".split():
            for byte in range(0x80, 0x100):
                for filler in [bytes([byte]), bytes([byte]) + b" "]:
                    client.send((command + b" t " + filler * 508)[:508])
                    assert client.recv(2000) == b"ERR t malformed\n"


if __name__ == "__main__":
    check_largest_datagrams_of_stray_bytes()
