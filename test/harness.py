"""Runs the built server for the scripts in test/ and slow/, and plays its clients.

A message here is a line without its number, such as "READING flow 1000 12.5". That's also how it's
delivered, unless it ends a stretch.
"""
import itertools, json, os, pathlib, shutil, socket, subprocess, tarfile
from contextlib import contextmanager

PORT = int(os.environ["PORT"])
PRODUCER = "plc0"  # The data in saved/ has this name's message numbers.
FULL, DOWN = "ERR full", "ERR down"


def token(name):
    return f"{name}-0123456789abcdef"


def policy(importance, allowed_error=0.5, **rest):
    """A sensor's part of the plant's file."""
    return {"allowed_error": allowed_error, "importance": importance, **rest}


def remove_data():
    if os.path.exists("data"):
        shutil.rmtree("data")


def unpack_data(name):
    """Replaces the data with what an earlier version saved."""
    remove_data()
    with tarfile.open(pathlib.Path(__file__).parent / "saved" / f"{name}.tar.gz") as archive:
        archive.extractall()


@contextmanager
def running(plant, *, keep_data=False, memory_mb=None, producers=(PRODUCER,), wrapper=()):
    """Starts the server, on empty data unless that's kept, and kills it as the block ends."""
    if not keep_data:
        remove_data()
    pathlib.Path("plant.json").write_text(json.dumps(plant))
    settings = {
        "PRODUCER_TOKENS": ",".join(f"{name}:{token(name)}" for name in producers),
        "RECORDS_TOKENS": f"records:{token('records')}",
    }
    if memory_mb:
        settings["STET_MEMORY"] = f"{memory_mb}M"

    arguments = ["--listen", f"127.0.0.1:{PORT}", "--data", "data", "--plant", "plant.json"]
    command = [*wrapper, os.environ["PROGRAM"], *arguments]
    with subprocess.Popen(command, env=os.environ | settings, stdout=subprocess.PIPE) as server:
        try:
            assert server.stdout.readline().startswith(b"listening")
            yield server
        finally:
            server.kill()


class Client:
    """A connection that hasn't signed in."""

    def __init__(self):
        self.socket = socket.create_connection(("127.0.0.1", PORT), timeout=120)
        self.replies = self.socket.makefile()

    def write(self, lines):
        self.socket.sendall("".join(f"{line}\n" for line in lines).encode())

    def read(self):
        """Returns the next line, which is empty once the server has closed the connection."""
        return self.replies.readline().removesuffix("\n")

    def ask(self, line):
        self.write([line])
        return self.read()


def number_in(reply):
    word, number, *_ = reply.split()
    assert word == "OK", reply
    return int(number)


def numbered(message, number):
    return message.replace(" ", f" {number} ", 1)


def in_groups(messages):
    """Yields as many at a time as a client may send without waiting."""
    messages = iter(messages)
    while group := list(itertools.islice(messages, 500)):
        yield group


class Producer(Client):
    """`accepted` is how many of its messages the server has, including those from before it signed in."""

    def __init__(self, name=PRODUCER):
        super().__init__()
        self.accepted = number_in(self.ask(f"PRODUCER {token(name)}")) - 1

    def send(self, messages, until=None):
        """Returns how many were accepted. That has to be all, unless one gets the reply `until`."""
        before = self.accepted
        for group in in_groups(messages):
            self.write(numbered(message, number) for number, message in enumerate(group, self.accepted + 1))
            for behind in reversed(range(len(group))):
                reply = self.read()
                if reply == until:
                    if reply != DOWN:  # That closes the connection.
                        assert all(self.read() == f"ERR expected {self.accepted + 1}" for _ in range(behind))
                    return self.accepted - before
                assert reply == f"OK {self.accepted + 1}", reply
                self.accepted += 1
        return self.accepted - before


class Down(Exception):
    """The records system got ERR down."""


class Records(Client):
    """`confirmed` is how many entries it has confirmed on this connection."""

    def __init__(self):
        super().__init__()
        self.confirmed = 0
        assert self.ask(f"RECORDS {token('records')}") == "OK"

    def ask(self, line):
        reply = super().ask(line)
        if reply == DOWN:
            raise Down(line)
        return reply

    def waiting(self):
        return number_in(self.ask("STATUS"))

    def discard(self, sensor):
        return number_in(self.ask(f"DISCARD {sensor}"))

    def room(self):
        word, count = self.ask("ROOM").split()
        assert word == "ROOM"
        return [self.read() for _ in range(int(count))]

    def fetch(self, size=1_000):
        """Returns the batch's number and its lines, or None if nothing is waiting."""
        header = self.ask(f"FETCH {size}")
        if header == "EMPTY":
            return None
        word, number, count = header.split()
        assert word == "BATCH", header
        return int(number), [self.read() for _ in range(int(count))]

    def batches(self, size=1_000):
        """Yields each batch's lines and then confirms it, until nothing is waiting."""
        while batch := self.fetch(size):
            number, lines = batch
            yield lines
            assert self.ask(f"CONFIRM {number}") == "OK"
            self.confirmed += len(lines)

    def receive_all(self):
        return [line for lines in self.batches() for line in lines]
