#!/usr/bin/env python3
"""Runs the built server with a capacity that its memory can't hold."""
import random, sys, time

sys.dont_write_bytecode = True
from harness import FULL, Producer, Records, policy, running
from judging import ALLOWED, as_message, check, has_spare


def plant_of(sensors):
    return dict(capacity=100_000_000, sensors={name: policy(i, ALLOWED / 1e6) for i, name in enumerate(sensors)})


def steady_readings_make_room():
    sensor = "x" * 64
    messages = [f"READING {sensor} {when} 0" for when in range(200_000)] + ["PUMP p1 0 on"]

    # It restarts with less memory, on nearly all that the store permits, so a whole round won't fit.
    with running(plant_of([sensor]), memory_mb=200):
        Producer().send(messages[:150_000])
    with running(plant_of([sensor]), memory_mb=32, keep_data=True):
        producer = Producer()
        assert producer.accepted == 150_000
        producer.send(messages[150_000:])


def refused_only_when_nothing_can_go(seed):
    """Draws the memory, the sensors and how much of their traffic can be thinned."""
    rng = random.Random(seed)
    megabytes = rng.randint(20, 28)
    sensors = [f"s{i}-".ljust(rng.randint(32, 64), "x") for i in range(rng.choice([1, 7, 60]))]
    noise = rng.randint(ALLOWED, 3 * ALLOWED)
    messages = [
        ("PUMP", "p1", when, "on") if rng.random() < 0.05
        else ("READING", rng.choice(sensors), when, rng.randint(-noise, noise))
        for when in range(150_000)
    ]

    with running(plant_of(sensors), memory_mb=megabytes):
        accepted = Producer().send(map(as_message, messages), until=FULL)
        assert 30_000 < accepted < len(messages), (seed, accepted)
        print(f"seed {seed}: {megabytes} MB took {accepted} messages for {len(sensors)} sensors")

    # It can restart on all that it took in, and once that's delivered, there's room again.
    with running(plant_of(sensors), memory_mb=megabytes, keep_data=True):
        delivered = Records().receive_all()
        assert not has_spare(delivered), seed
        check(messages[:accepted], delivered)

        # While the store rewrites its log, it holds on to the delivered rows, and memory stays short.
        producer, deadline = Producer(), time.monotonic() + 10
        goal = min(accepted + 10_000, len(messages))
        while producer.accepted < goal:
            assert time.monotonic() < deadline, seed
            producer.send(map(as_message, messages[producer.accepted:goal]), until=FULL)
            time.sleep(0.1)


steady_readings_make_room()
for seed in range(3):
    refused_only_when_nothing_can_go(seed)
