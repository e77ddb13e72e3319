#!/usr/bin/env python3
"""Takes the built server through a long outage, over real sockets.

Four producers send several times as much as fits, and the server is killed partway. Then all that
the records system gets is checked against all that was sent. For a larger run by hand:

    PROGRAM=… PORT=… outage.py CAPACITY READINGS_PER_SENSOR
"""
import json, math, os, random, socket, subprocess, sys, time
from concurrent.futures import ThreadPoolExecutor
from decimal import Decimal

CAPACITY, ROUNDS = map(int, sys.argv[1:]) if sys.argv[1:] else (50_000, 6_000)
PORT = int(os.environ["PORT"])
PRODUCERS = [f"plc{i}" for i in range(4)]
ALLOWED = 50_000  # Values and errors here are in millionths.


def sensors_of(producer):
    # The longest names, so that batches are as large as they get.
    return [f"{producer}-{i}-".ljust(64, "x") for i in range(10)]


def token(name):
    return f"{name}-0123456789abcdef"


def start_server(producers=PRODUCERS, wrapper=()):
    server = subprocess.Popen(
        [*wrapper, os.environ["PROGRAM"], "--listen", f"127.0.0.1:{PORT}", "--data", "data", "--plant", "plant.json"],
        env=os.environ | {
            "PRODUCER_TOKENS": ",".join(f"{name}:{token(name)}" for name in producers),
            "RECORDS_TOKENS": f"records:{token('records')}",
        },
        stdout=subprocess.PIPE,
    )
    assert server.stdout.readline().startswith(b"listening")
    return server


class Client:
    def __init__(self):
        self.socket = socket.create_connection(("127.0.0.1", PORT), timeout=120)
        self.replies = self.socket.makefile()

    def send(self, lines):
        self.socket.sendall("".join(f"{line}\n" for line in lines).encode())

    def receive(self):
        return self.replies.readline().split()

    def ask(self, line):
        self.send([line])
        return self.receive()


def traffic(producer):
    """A daily swing with noise for each sensor, once a second, and now and then an event."""
    rng, messages = random.Random(producer), []
    sensors = sensors_of(producer)
    for second in range(ROUNDS):
        now = 1_800_000_000_000 + second * 1000
        for i, sensor in enumerate(sensors):
            value = int(5e6 * math.sin(second / 13_751 + i)) + rng.randint(-15_000, 15_000)
            messages.append(("READING", sensor, now, value))
        if rng.random() < 0.05:
            messages.append((rng.choice(["PUMP", "VALVE"]), producer, now, rng.choice(["on", "off"])))
    return messages


def message_line(number, message):
    verb, name, when, value = message
    return f"{verb} {number} {name} {when} {Decimal(value).scaleb(-6) if verb == 'READING' else value}"


def produce(producer, share):
    """Sends this share of the producer's messages, from wherever the server says that it got to."""
    client, messages = Client(), sent[producer]
    _, first = client.ask(f"PRODUCER {token(producer)}")
    numbers = range(int(first), int(len(messages) * share) + 1)
    for at in range(0, len(numbers), 500):
        group = numbers[at:at + 500]
        client.send(message_line(number, messages[number - 1]) for number in group)
        for number in group:
            reply = client.receive()
            assert reply == ["OK", str(number)], reply


def produce_all(share):
    with ThreadPoolExecutor() as pool:
        list(pool.map(lambda producer: produce(producer, share), PRODUCERS))


def fetch(client):
    header = client.ask("FETCH 1000")
    return None if header == ["EMPTY"] else (header[1], [client.receive() for _ in range(int(header[2]))])


def sign_in_records():
    client = Client()
    assert client.ask(f"RECORDS {token('records')}") == ["OK"]
    return client


def millionths(text):
    return int(Decimal(text).scaleb(6))


def check(sent, delivered):
    owed, previous = {}, {}
    for messages in sent.values():
        for message in reversed(messages):
            owed.setdefault(message[1], []).append(message)

    for verb, name, *rest in delivered:
        if verb == "STRETCH":
            t0, v0, t1, v1 = int(rest[0]), millionths(rest[1]), int(rest[2]), millionths(rest[3])
            error = millionths(rest[5])
            assert previous[name] == ("READING", name, t0, v0) and error <= ALLOWED
            for _ in range(int(rest[4])):
                _, _, t, v = owed[name].pop()
                assert abs(v * (t1 - t0) - v0 * (t1 - t) - v1 * (t - t0)) <= error * (t1 - t0)
            previous[name] = ("READING", name, t1, v1)
        else:
            previous[name] = (verb, name, int(rest[0]), millionths(rest[1]) if verb == "READING" else rest[1])
        assert owed[name].pop() == previous[name]

    assert not any(owed.values())


def report(step):
    global since
    print(f"{step}: {time.monotonic() - since:.1f} s", flush=True)
    since = time.monotonic()


if __name__ == "__main__":
    sent = {producer: traffic(producer) for producer in PRODUCERS}
    policies = {
        sensor: {"allowed_error": ALLOWED / 1e6, "importance": i}
        for producer in PRODUCERS for i, sensor in enumerate(sensors_of(producer))
    }
    with open("plant.json", "w") as file:
        json.dump({"capacity": CAPACITY, "sensors": policies}, file)

    since = time.monotonic()
    server = start_server()
    try:
        produce_all(0.5)
        report("sent half")
        first_batch = fetch(sign_in_records())
        server.kill()
        server.wait()
        server = start_server()
        report("restarted")
        produce_all(1)
        report("sent the rest")

        records, delivered = sign_in_records(), []
        assert fetch(records) == first_batch
        while batch := fetch(records):
            delivered += batch[1]
            assert records.ask(f"CONFIRM {batch[0]}") == ["OK"]
        report(f"got {len(delivered)} entries for {sum(map(len, sent.values()))} messages")
        assert len(delivered) <= CAPACITY
        check(sent, delivered)

        server.terminate()
        assert server.wait(10) == 0
    finally:
        server.kill()
