#!/usr/bin/env python3
"""Takes the built server through a long outage, over real sockets.

Four producers send several times as much as fits, and the server is killed partway. Then all that
the records system gets is checked against all that was sent. For a larger run by hand:

    PROGRAM=… PORT=… outage.py CAPACITY READINGS_PER_SENSOR
"""
import math, random, sys, time
from concurrent.futures import ThreadPoolExecutor

sys.dont_write_bytecode = True
from harness import Producer, Records, policy, running
from judging import ALLOWED, as_message, check

CAPACITY, ROUNDS = map(int, sys.argv[1:]) if sys.argv[1:] else (50_000, 6_000)
PRODUCERS = [f"plc{i}" for i in range(4)]


def sensors_of(producer):
    # The longest names, so that batches are as large as they get.
    return [f"{producer}-{i}-".ljust(64, "x") for i in range(10)]


def traffic(producer):
    """A daily swing with noise for each sensor, once a second, and now and then an event."""
    rng, messages = random.Random(producer), []
    sensors = sensors_of(producer)
    for second in range(ROUNDS):
        now = 1_800_000_000_000 + second * 1000
        for i, sensor in enumerate(sensors):
            value = int(5e6 * math.sin(second / 13_751 + i)) + rng.randint(-15_000, 15_000)
            messages.append(("READING", sensor, now, value))
        if rng.random() < 0.05:
            messages.append((rng.choice(["PUMP", "VALVE"]), producer, now, rng.choice(["on", "off"])))
    return messages


def produce(name, messages, share):
    """Sends this share of the producer's messages, from wherever the server says that it got to."""
    producer = Producer(name)
    producer.send(map(as_message, messages[producer.accepted:int(len(messages) * share)]))


def produce_all(sent, share):
    with ThreadPoolExecutor() as pool:
        list(pool.map(lambda name: produce(name, sent[name], share), PRODUCERS))


def report(step):
    global since
    print(f"{step}: {time.monotonic() - since:.1f} s", flush=True)
    since = time.monotonic()


sent = {producer: traffic(producer) for producer in PRODUCERS}
sensors = {
    sensor: policy(i, ALLOWED / 1e6)
    for producer in PRODUCERS for i, sensor in enumerate(sensors_of(producer))
}
plant = dict(capacity=CAPACITY, sensors=sensors)

since = time.monotonic()
with running(plant, producers=PRODUCERS):
    produce_all(sent, 0.5)
    report("sent half")
    first_batch = Records().fetch()

with running(plant, producers=PRODUCERS, keep_data=True) as server:
    report("restarted")
    produce_all(sent, 1)
    report("sent the rest")

    records = Records()
    assert records.fetch() == first_batch
    delivered = records.receive_all()
    all_sent = [message for messages in sent.values() for message in messages]
    report(f"got {len(delivered)} entries for {len(all_sent)} messages")
    assert len(delivered) <= CAPACITY
    check(all_sent, delivered)

    server.terminate()
    assert server.wait(10) == 0
