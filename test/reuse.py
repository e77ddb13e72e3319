#!/usr/bin/env python3
"""Fills the built server's memory, frees places by DISCARD or thinning, and has events use them."""
import itertools, random, sys, time

sys.dont_write_bytecode = True
from harness import FULL, Producer, Records, policy, running
from judging import ALLOWED, as_message, check

SENSORS = ["rain"] + [f"s{i}" for i in range(1, 20)]


def plant_of(sensors, allowed_error=0.5):
    return dict(capacity=10_000_000, event_reserve=500, sensors={name: policy(1, allowed_error) for name in sensors})


def fill(producer, message_for):
    """Sends the message for each of the producer's next numbers, until ERR full."""
    producer.send(map(message_for, itertools.count(producer.accepted + 1)), until=FULL)


def fill_until(producer, message_for, is_done):
    """Retries for a minute at most. It keeps to one connection, which a reload mustn't close."""
    deadline = time.monotonic() + 60
    fill(producer, message_for)
    while not is_done() and time.monotonic() < deadline:
        time.sleep(1)
        fill(producer, message_for)


def pump(number):
    return f"PUMP p1 {number} on"


def discarded_places_are_used():
    with running(plant_of(SENSORS), memory_mb=64):
        producer, records = Producer(), Records()
        fill(producer, lambda n: f"READING {SENSORS[(n - 1) % 20]} {n} {(n - 1) // 20 % 2 * 9}")
        readings = producer.accepted
        discarded = records.discard("rain")
        assert readings > 740_000 and discarded == len(range(0, readings, 20))

        goal = readings + discarded * 3 / 4
        fill_until(producer, pump, lambda: producer.accepted >= goal)
        print(f"discarding {discarded} of {readings} let in {producer.accepted - readings}")
        assert producer.accepted >= goal


def thinned_places_are_used():
    """slow/reuse.py runs this."""
    rng = random.Random(0)
    with running(plant_of(SENSORS), memory_mb=64):
        producer, records = Producer(), Records()
        fill(producer, lambda n: f"READING {SENSORS[(n - 1) % 20]} {n} {rng.uniform(49.6, 50.4):.6f}")
        fill_until(producer, pump, lambda: records.waiting() >= 650_000)
        print(f"{records.waiting()} are waiting after thinning")
        assert records.waiting() >= 650_000


def places_come_back_and_nothing_is_lost(seed):
    """Draws the memory, the sensors, and which of them are thinned or discarded."""
    rng = random.Random(seed)
    sensors = [f"s{i}-".ljust(rng.randint(32, 64), "x") for i in range([4, 12, 40][seed % 3])]
    plant, megabytes = plant_of(sensors, ALLOWED / 1e6), rng.randint(24, 32)
    steady = []

    def sent(number):
        turn, sensor = number // len(sensors), sensors[number % len(sensors)]
        if number % 97 == 0:
            return ("PUMP", "p1", number, "on")
        return ("READING", sensor, 1_800_000_000_000 + number, 0 if sensor in steady else turn % 2 * 9_000_000)

    def message_for(number):
        return as_message(sent(number))

    # This is how many entries fit if none is ever removed.
    with running(plant, memory_mb=megabytes):
        producer, records = Producer(), Records()
        fill(producer, message_for)
        fits = records.waiting()

    steady += rng.sample(sensors, rng.randint(1, len(sensors) // 2))
    cuts = {}

    def refill(goal):
        fill_until(producer, message_for, lambda: records.waiting() >= goal)
        assert records.waiting() >= goal, (seed, records.waiting(), goal)

    def discard():
        sensor = rng.choice([name for name in sensors if name not in steady and name not in cuts])
        cuts[sensor] = producer.accepted
        return records.discard(sensor)

    with running(plant, memory_mb=megabytes):
        producer, records = Producer(), Records()
        refill(fits * 0.95)
        refill(min(records.waiting(), fits) - discard() / 4)
        discard()
        time.sleep(rng.uniform(0, 0.2))  # The server is killed as it takes those places back.

    with running(plant, memory_mb=megabytes, keep_data=True):
        delivered = Records().receive_all()
    kept = [sent(n) for n in range(1, producer.accepted + 1) if n > cuts.get(sent(n)[1], 0)]
    check(kept, delivered)


if __name__ == "__main__":
    discarded_places_are_used()
    for seed in range(3):
        places_come_back_and_nothing_is_lost(seed)
