#!/usr/bin/env python3
"""Runs the built directory on real sockets, at its largest sizes.

It starts in an empty folder, with the program's path in PROGRAM and a free port in PORT.
"""
import contextlib
import os
import socket
import subprocess
import threading
import time

PORT = int(os.environ["PORT"])
STARTED = int(time.time() * 1000)
WINDOW = 100  # How many requests are in flight at once, which a socket's buffer has room for.


@contextlib.contextmanager
def directory(data, is_killed=False):
    command = [os.environ["PROGRAM"], "--listen", f"127.0.0.1:{PORT}", "--data", data]
    process = subprocess.Popen(command, stdout=subprocess.PIPE)
    try:
        assert process.stdout.readline().startswith(b"listening on ")
        yield process
        if not is_killed:
            process.terminate()
            assert process.wait(30) == 0
    finally:
        process.kill()
        process.wait()


def connect():
    client = socket.socket(socket.AF_INET, socket.SOCK_DGRAM)
    client.connect(("127.0.0.1", PORT))
    return client


def ask(requests):
    """Returns each request's reply, without its tag."""
    replies = {}
    with connect() as client:
        client.settimeout(3)
        for first in range(0, len(requests), WINDOW):
            replies |= exchange(client, dict(enumerate(requests[first:first + WINDOW], first)))
    return [replies[tag] for tag in range(len(requests))]


def exchange(client, requests):
    """Tries three times, since the system drops datagrams if a busy machine pauses the server."""
    replies = {}
    for _ in range(3):
        for tag in requests.keys() - replies.keys():
            verb, fields = requests[tag].split(" ", 1)
            client.send(f"{verb} {tag:036} {fields}".encode())
        with contextlib.suppress(TimeoutError):
            while len(replies) < len(requests):
                datagram = client.recv(2000)
                assert len(datagram) <= 508
                verb, tag, *rest = datagram.decode().split()
                if int(tag) in requests:
                    replies[int(tag)] = [verb, *rest]
            return replies
    raise AssertionError(f"{len(requests) - len(replies)} requests got no reply")


def slot(number, service=None):
    """The longest name and address that there can be, by default with 10,000 to a service."""
    high, low = divmod(number, 0x1000)
    address = f"[fd00:ffff:ffff:ffff:ffff:ffff:{0x1000 + high:x}:{0x1000 + low:x}]:65535"
    return f"{number // 10_000 if service is None else service:0128} {address}"


def up(number, service=None, started=STARTED, ahead_ms=0):
    sent = int(time.time() * 1000) + ahead_ms
    return f"UP {slot(number, service)} {started} {sent} {number % 3:032} 1000000"


def drain(number):
    return f"DRAIN {slot(number)} {STARTED}"


def find(service=0):
    return f"FIND {service:0128} web {0:032} 5000000000"


def expect_all(requests, expected):
    wrong = [reply for reply in ask(requests) if reply != expected]
    assert not wrong, f"{len(wrong)} wrong replies, such as {wrong[0]}"


def check_largest_directory():
    with directory("largest"):
        expect_all([up(number) for number in range(100_000)], ["OK"])
        expect_all([up(100_000)], ["ERR", "full"])
        [[_, *offers]] = ask([find()])
        assert offers[0] == "5" and len(set(offers[1::3])) == 5
        assert ask([f"{find()} 16"])[0][1:] == offers  # Only five of the longest lines fit.
        expect_all([drain(number) for number in range(10_000)], ["OK"])
        assert ask([find()])[0][1] == "0"

    with directory("largest"):
        expect_all([up(number) for number in range(10_000)], ["ERR", "drained"])


def check_largest_service():
    with directory("service"):
        expect_all([up(number) for number in range(10_000)], ["OK"])
        expect_all([up(10_000, service=0)], ["ERR", "full"])
        expect_all([up(10_000, service=1), up(0)], ["OK"])

        # A drain makes room for exactly one more.
        expect_all([drain(0)], ["OK"])
        expect_all([up(10_000, service=0)], ["OK"])
        expect_all([up(10_001, service=0)], ["ERR", "full"])


def check_most_places():
    """The largest service, with short lines, in the most zones. All but two are then closed."""
    now = int(time.time() * 1000)
    beats = [f"10.0.{n // 100}.{n % 100}:80 {STARTED} {now} z{n % 1002}" for n in range(10_000)]
    with directory("places"):
        expect_all([f"UP s {beat} 100" for beat in beats], ["OK"])
        expect_all([f"CLOSE z{zone} {now}" for zone in range(2, 1002)], ["OK"])

    # A list that's restored and unheard is kept, however long the rest takes.
    with directory("places"):
        fewer = set()
        replies = ask([f"FIND s web z0 2000 {places}" for places in range(2, 17)])
        for places, [_, count, *offers] in enumerate(replies, 2):
            assert int(count) == len(set(offers[::3])) == places and fewer < set(offers[::3])
            assert offers[1::3] == ["z0"] * (places // 2) + ["z1"] * (places - places // 2)
            fewer = set(offers[::3])


def check_most_drains():
    """The listed instance is the only one, so its silence is doubted however long this takes."""
    listed, newcomer = 599_999, 600_000
    with directory("drains"):
        expect_all([up(listed)], ["OK"])
        expect_all([drain(number) for number in range(listed)], ["OK"])
        expect_all([drain(newcomer), up(newcomer)], ["ERR", "full"])
        expect_all([drain(0), up(listed)], ["OK"])
        assert ask([find(59)])[0][1] == "1"

        expect_all([drain(listed)], ["OK"])
        assert ask([find(59)])[0][1] == "0"

    # Every drain comes back, including the listed instance's.
    with directory("drains"):
        expect_all([up(number) for number in range(listed + 1)], ["ERR", "drained"])
        expect_all([drain(newcomer), up(newcomer)], ["ERR", "full"])


def check_flood_of_lookups():
    """Announcements have to get through while costly lookups arrive faster than they're answered."""
    is_done = threading.Event()

    def flood():
        request = find().replace(" ", " flood ", 1).encode()
        with connect() as client:
            for _ in range(30_000):
                for _ in range(20):
                    client.send(request)
                if is_done.wait(0.001):
                    return

    with directory("flooded"):
        expect_all([up(number) for number in range(10_000)], ["OK"])
        flooder = threading.Thread(target=flood)
        flooder.start()
        try:
            time.sleep(1)
            expect_all([up(number) for number in range(10_000)], ["OK"])
            expect_all([drain(number) for number in range(1000)], ["OK"])
        finally:
            is_done.set()
            flooder.join()


if __name__ == "__main__":
    check_largest_directory()
    check_largest_service()
    check_most_places()
    check_most_drains()
    check_flood_of_lookups()
