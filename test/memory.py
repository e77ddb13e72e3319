#!/usr/bin/env python3
"""Runs the built server with a capacity that its memory can't hold."""
import json, os, random, shutil, sys, time
from contextlib import contextmanager

sys.dont_write_bytecode = True
from outage import ALLOWED, Client, check, fetch, message_line, millionths, sign_in_records, start_server, token


@contextmanager
def running(megabytes, sensors):
    policies = {name: {"allowed_error": ALLOWED / 1e6, "importance": i} for i, name in enumerate(sensors)}
    with open("plant.json", "w") as file:
        json.dump({"capacity": 100_000_000, "sensors": policies}, file)
    os.environ["STET_MEMORY"] = f"{megabytes}M"
    server = start_server()
    try:
        yield
    finally:
        server.kill()
        server.wait()


def send(messages):
    """Goes on from wherever the server got to. Returns how many it has, and any refusal."""
    client = Client()
    accepted = int(client.ask(f"PRODUCER {token('plc0')}")[1]) - 1
    while group := messages[accepted:accepted + 500]:
        client.send(message_line(accepted + 1 + i, message) for i, message in enumerate(group))
        for _ in group:
            reply = client.receive()
            if reply != ["OK", str(accepted + 1)]:
                return accepted, reply
            accepted += 1
    return accepted, None


def steady_readings_make_room():
    sensor = "x" * 64
    messages = [("READING", sensor, when, 0) for when in range(200_000)] + [("PUMP", "p1", 0, "on")]

    # It restarts with less memory, on nearly all that the store permits, so a whole round won't fit.
    with running(200, [sensor]):
        assert send(messages[:150_000]) == (150_000, None)
    with running(32, [sensor]):
        outcome = send(messages)
        assert outcome == (len(messages), None), outcome
    shutil.rmtree("data")


def receive_all():
    records, delivered = sign_in_records(), []
    while batch := fetch(records):
        delivered += batch[1]
        assert records.ask(f"CONFIRM {batch[0]}") == ["OK"]
    return delivered


def has_spare(delivered):
    """Whether any reading is near enough to the line between its neighbors to be removed."""
    curves = {}
    for verb, name, *rest in delivered:
        if verb == "READING":
            curves.setdefault(name, []).append((int(rest[0]), millionths(rest[1]), 0))
        elif verb == "STRETCH":
            curves.setdefault(name, []).append((int(rest[2]), millionths(rest[3]), millionths(rest[5])))

    return any(
        abs(v * (t1 - t0) - v0 * (t1 - t) - v1 * (t - t0)) <= (ALLOWED - max(before, after)) * (t1 - t0)
        for curve in curves.values()
        for (t0, v0, _), (t, v, before), (t1, v1, after) in zip(curve, curve[1:], curve[2:])
    )


def refused_only_when_nothing_can_go(seed):
    """Draws the memory, the sensors and how much of their traffic can be thinned."""
    rng = random.Random(seed)
    megabytes = rng.randint(20, 28)
    sensors = [f"s{i}-".ljust(rng.randint(32, 64), "x") for i in range(rng.choice([1, 7, 60]))]
    noise = rng.randint(ALLOWED, 3 * ALLOWED)
    messages = [
        ("PUMP", "p1", when, "on") if rng.random() < 0.05
        else ("READING", rng.choice(sensors), when, rng.randint(-noise, noise))
        for when in range(150_000)
    ]

    with running(megabytes, sensors):
        accepted, refusal = send(messages)
        assert refusal == ["ERR", "full"] and accepted > 30_000, (seed, accepted, refusal)
        print(f"seed {seed}: {megabytes} MB took {accepted} messages for {len(sensors)} sensors")

    # It can restart on all that it took in, and once that's delivered, there's room again.
    with running(megabytes, sensors):
        delivered = receive_all()
        assert not has_spare(delivered), seed
        check({"plc0": messages[:accepted]}, delivered)

        # While the store rewrites its log, it holds on to the delivered rows, and memory stays short.
        deadline = time.monotonic() + 10
        while refusal := send(messages[:accepted + 10_000])[1]:
            assert refusal == ["ERR", "full"] and time.monotonic() < deadline, (seed, refusal)
            time.sleep(0.1)
    shutil.rmtree("data")


steady_readings_make_room()
for seed in range(3):
    refused_only_when_nothing_can_go(seed)
