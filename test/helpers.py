"""What the scripts share. They run the built directory on real sockets.

Each starts in an empty folder, with the program's path in PROGRAM and a free port in PORT. This
file has no #! line, so it isn't run as one of them.
"""
import contextlib
import os
import socket
import subprocess
import time


def now():
    """The time in milliseconds, as requests give it."""
    return int(time.time() * 1000)


PORT = int(os.environ["PORT"])
STARTED = now()
FLEET = [0, 3, 6, 9, 12]  # `up` puts these five instances in the zone of `find`'s caller.
WINDOW = 100  # How many requests are in flight at once, which a socket's buffer has room for.


@contextlib.contextmanager
def directory(data, is_killed=False):
    command = [os.environ["PROGRAM"], "--listen", f"127.0.0.1:{PORT}", "--data", data]
    process = subprocess.Popen(command, stdout=subprocess.PIPE)
    try:
        assert process.stdout.readline().startswith(b"listening on ")
        yield process
        if not is_killed:
            process.terminate()
            assert process.wait(30) == 0
    finally:
        process.kill()
        process.wait()


def connect():
    client = socket.socket(socket.AF_INET, socket.SOCK_DGRAM)
    client.connect(("127.0.0.1", PORT))
    return client


def tagged(request, tag):
    """Makes a datagram from a request that's written without its tag."""
    verb, fields = request.split(" ", 1)
    return f"{verb} {tag} {fields}".encode()


def ask(requests):
    """Tags these requests, and returns the words of each one's reply, without the tag."""
    replies = {}
    with connect() as client:
        client.settimeout(3)
        for first in range(0, len(requests), WINDOW):
            replies |= exchange(client, dict(enumerate(requests[first:first + WINDOW], first)))
    return [replies[tag] for tag in range(len(requests))]


def exchange(client, requests):
    """Tries three times, since the system drops datagrams if a busy machine pauses the server."""
    replies = {}
    for _ in range(3):
        for tag in requests.keys() - replies.keys():
            client.send(tagged(requests[tag], f"{tag:036}"))
        with contextlib.suppress(TimeoutError):
            while len(replies) < len(requests):
                datagram = client.recv(2000)
                assert len(datagram) <= 508
                verb, tag, *rest = datagram.decode().split()
                if int(tag) in requests:
                    replies[int(tag)] = [verb, *rest]
            return replies
    raise AssertionError(f"{len(requests) - len(replies)} requests got no reply")


def slot(number, service=None):
    """The longest name and address that there can be, by default with 10,000 to a service."""
    high, low = divmod(number, 0x1000)
    address = f"[fd00:ffff:ffff:ffff:ffff:ffff:{0x1000 + high:x}:{0x1000 + low:x}]:65535"
    return f"{number // 10_000 if service is None else service:0128} {address}"


def up(number, service=None, started=STARTED, ahead_ms=0):
    sent = now() + ahead_ms
    return f"UP {slot(number, service)} {started} {sent} {number % 3:032} 1000000"


def drain(number):
    return f"DRAIN {slot(number)} {STARTED}"


def find(service=0):
    return f"FIND {service:0128} web {0:032} 5000000000"


def expect_all(requests, expected):
    wrong = [reply for reply in ask(requests) if reply != expected]
    assert not wrong, f"{len(wrong)} wrong replies, such as {wrong[0]}"
