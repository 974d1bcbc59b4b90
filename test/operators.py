#!/usr/bin/env python3
"""Sends the built directory an operator's requests, at its largest sizes."""
import os
import signal
import socket
import time

from helpers import ask, connect, directory, expect_all, find, now, slot, up


def zone(number):
    return f"{number:032}"


def first_words(request, words_per_line, after=""):
    """Follows the pages to the end, and returns the first word of each line."""
    seen = []
    while True:
        [[_, count, ending, *words]] = ask([f"{request} {seen[-1] if seen else after}"])
        assert len(words) == int(count) * words_per_line
        seen += words[::words_per_line]
        if ending == "end":
            return seen
        assert ending == "more" and words


def zones_offered(service):
    [[_, _, *offers]] = ask([find(service)])
    return offers[1::3]


def check_largest_services_and_most_zones():
    # A list that's restored and unheard is kept, however long the rest takes.
    with directory("largest"):
        expect_all([up(number) for number in range(100_000)], ["OK"])

    with directory("largest", is_killed=True):
        assert first_words("SERVICES", 3) == [f"{service:0128}" for service in range(10)]
        silent_since = time.monotonic()
        addresses = [slot(number).split()[1] for number in range(10_000)]
        assert first_words(f"LIST {0:0128}", 5) == addresses

        # The instances are in zones 0, 1 and 2, and the caller is in 0.
        closed = [zone(number) for number in range(1001) if number != 2]
        expect_all([f"CLOSE {name} {now()}" for name in closed], ["OK"])
        expect_all([f"CLOSE {zone(2)} {now()}"], ["ERR", "full"])
        assert zones_offered(0) == [zone(2)] * 5

        time.sleep(max(silent_since + 10 - time.monotonic(), 0))
        assert ask([f"GONE {0:0128} {now()}"]) == [["OK", "10000"]]
        assert ask([f"SERVICES {8:0128}"]) == [["STALE", "1", "end", f"{9:0128}", "10000", "10000"]]
        time.sleep(5)

    with directory("largest"):
        assert first_words("ZONES", 2) == closed
        assert zones_offered(0) == [] and zones_offered(1) == [zone(2)] * 5


def expect_heartbeats_between_pages(process):
    """A page of these services takes many times a lookup's turn, so reading has to get as long."""
    with connect() as client:
        client.setsockopt(socket.SOL_SOCKET, socket.SO_RCVBUF, 1 << 20)
        client.settimeout(10)
        process.send_signal(signal.SIGSTOP)
        os.waitpid(process.pid, os.WUNTRACED)
        for _ in range(2):
            client.send(b"SERVICES t")
        for _ in range(600):
            client.send(f"UP t newcomer 10.0.0.1:80 1 {now()} east 1".encode())
        process.send_signal(signal.SIGCONT)

        for _ in range(2):
            while client.recv(2000) == b"ERR t full\n":
                pass
        client.send(b"FIND t newcomer web east 1")
        assert client.recv(2000) == b"STALE t 0\n", "a heartbeat waited behind both pages"


def check_most_services():
    with directory("services"):
        expect_all([up(number, service=number) for number in reversed(range(100_000))], ["OK"])

    with directory("services") as process:
        names = [f"{number:0128}" for number in range(100_000)]
        [[_, count, ending, *words]] = ask(["SERVICES "])
        assert (count, ending, words[::3]) == ("3", "more", names[:3])
        assert first_words("SERVICES", 3, after=names[-101]) == names[-100:]
        expect_heartbeats_between_pages(process)


if __name__ == "__main__":
    check_largest_services_and_most_zones()
    check_most_services()
