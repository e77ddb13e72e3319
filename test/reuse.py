#!/usr/bin/env python3
"""Fills the built server's memory, frees places by DISCARD or thinning, and has events use them."""
import json, os, random, shutil, sys, time
from contextlib import contextmanager

sys.dont_write_bytecode = True
from outage import ALLOWED, Client, check, fetch, message_line, sign_in_records, start_server, token

SENSORS = ["rain"] + [f"s{i}" for i in range(1, 20)]


@contextmanager
def running(megabytes, sensors, allowed_error=0.5):
    policies = {name: {"allowed_error": allowed_error, "importance": 1} for name in sensors}
    with open("plant.json", "w") as file:
        json.dump({"capacity": 10_000_000, "event_reserve": 500, "sensors": policies}, file)
    os.environ["STET_MEMORY"] = f"{megabytes}M"
    server = start_server()
    try:
        yield Producer(), sign_in_records()
    finally:
        server.kill()
        server.wait()


class Producer:
    """Keeps to one connection, which the server mustn't close."""

    def __init__(self):
        self.client = Client()
        self.accepted = int(self.client.ask(f"PRODUCER {token('plc0')}")[1]) - 1

    def send_until_full(self, line):
        while True:
            numbers = range(self.accepted + 1, self.accepted + 501)
            self.client.send(map(line, numbers))
            replies = [self.client.receive() for _ in numbers]
            for number, reply in zip(numbers, replies):
                if reply == ["ERR", "full"]:
                    return
                assert reply == ["OK", str(number)], reply
                self.accepted = number

    def retry_until(self, line, is_done):
        deadline = time.monotonic() + 60
        self.send_until_full(line)
        while not is_done() and time.monotonic() < deadline:
            time.sleep(1)
            self.send_until_full(line)


def pump(number):
    return f"PUMP {number} p1 {number} on"


def waiting(records):
    return int(records.ask("STATUS")[1])


def discarded_places_are_used():
    with running(64, SENSORS) as (producer, records):
        producer.send_until_full(lambda n: f"READING {n} {SENSORS[(n - 1) % 20]} {n} {(n - 1) // 20 % 2 * 9}")
        readings = producer.accepted
        discarded = int(records.ask("DISCARD rain")[1])
        assert readings > 740_000 and discarded == len(range(0, readings, 20))

        goal = readings + discarded * 3 / 4
        producer.retry_until(pump, lambda: producer.accepted >= goal)
        print(f"discarding {discarded} of {readings} let in {producer.accepted - readings}")
        assert producer.accepted >= goal
    shutil.rmtree("data")


def thinned_places_are_used():
    """slow/reuse.py runs this."""
    rng = random.Random(0)
    with running(64, SENSORS) as (producer, records):
        producer.send_until_full(lambda n: f"READING {n} {SENSORS[(n - 1) % 20]} {n} {rng.uniform(49.6, 50.4):.6f}")
        producer.retry_until(pump, lambda: waiting(records) >= 650_000)
        print(f"{waiting(records)} are waiting after thinning")
        assert waiting(records) >= 650_000
    shutil.rmtree("data")


def places_come_back_and_nothing_is_lost(seed):
    """Draws the memory, the sensors, and which of them are thinned or discarded."""
    rng = random.Random(seed)
    sensors = [f"s{i}-".ljust(rng.randint(32, 64), "x") for i in range([4, 12, 40][seed % 3])]
    setup = (rng.randint(24, 32), sensors, ALLOWED / 1e6)
    steady = []

    def message(number):
        turn, sensor = number // len(sensors), sensors[number % len(sensors)]
        if number % 97 == 0:
            return ("PUMP", "p1", number, "on")
        return ("READING", sensor, 1_800_000_000_000 + number, 0 if sensor in steady else turn % 2 * 9_000_000)

    def line(number):
        return message_line(number, message(number))

    # This is how many entries fit if none is ever removed.
    with running(*setup) as (producer, records):
        producer.send_until_full(line)
        fits = waiting(records)
    shutil.rmtree("data")

    steady += rng.sample(sensors, rng.randint(1, len(sensors) // 2))
    cuts = {}

    def refill(goal):
        producer.retry_until(line, lambda: waiting(records) >= goal)
        assert waiting(records) >= goal, (seed, waiting(records), goal)

    def discard():
        sensor = rng.choice([name for name in sensors if name not in steady and name not in cuts])
        cuts[sensor] = producer.accepted
        return int(records.ask(f"DISCARD {sensor}")[1])

    with running(*setup) as (producer, records):
        refill(fits * 0.95)
        refill(min(waiting(records), fits) - discard() / 4)
        discard()
        time.sleep(rng.uniform(0, 0.2))  # The server is killed as it takes those places back.

    with running(*setup) as (_, records):
        delivered = []
        while batch := fetch(records):
            delivered += batch[1]
            assert records.ask(f"CONFIRM {batch[0]}") == ["OK"]
    kept = [message(n) for n in range(1, producer.accepted + 1) if n > cuts.get(message(n)[1], 0)]
    check({"plc0": kept}, delivered)
    shutil.rmtree("data")


if __name__ == "__main__":
    discarded_places_are_used()
    for seed in range(3):
        places_come_back_and_nothing_is_lost(seed)
