#!/usr/bin/env python3
"""Runs the built server with reserves: on older data, beside a noisy sensor, and at full size."""
import sys, time

sys.dont_write_bytecode = True
from harness import FULL, Producer, Records, in_groups, numbered, policy, running, unpack_data


def is_accepted(producer, message):
    return producer.send([message], until=FULL) == 1


def older_data_is_counted():
    """The last version without reserves saved this: a capacity of 6, and rain's 0, 9, 0, 9, 0."""
    unpack_data("before-reserves")
    with running(dict(capacity=6, event_reserve=3, sensors={"flow": policy(2)}), keep_data=True):
        producer, records = Producer(), Records()
        assert records.room() == ["SHARED 5 3", "EVENTS 0 3", "SENSOR flow 0 0", "SENSOR rain 5 0"]
        assert not is_accepted(producer, "READING flow 1 0")
        assert is_accepted(producer, "PUMP p1 1 on") and not is_accepted(producer, "PUMP p1 2 off")
        assert [len(lines) for lines in records.batches()] == [6]
        assert records.room() == ["SHARED 0 3", "EVENTS 0 3", "SENSOR flow 0 0"]

    # With the file unchanged, the server counts nothing as it starts.
    for reserve, shared in [(0, "SHARED 5 6"), (2, "SHARED 3 4")]:
        unpack_data("before-reserves")
        with running(dict(capacity=6, sensors={"rain": policy(1, reserve=reserve), "flow": policy(2)}), keep_data=True):
            producer = Producer()
            assert Records().room() == [shared, "EVENTS 0 0", "SENSOR flow 0 0", f"SENSOR rain 5 {reserve}"]
            assert is_accepted(producer, "PUMP p1 1 on") and not is_accepted(producer, "PUMP p1 2 off")


def a_noisy_sensor_shuts_out_nobody():
    sensors = {"rain": policy(1), "flow": policy(2, reserve=2_000)}
    with running(dict(capacity=10_000, event_reserve=500, sensors=sensors)):
        producer = Producer()
        for when in range(1, 100_001):
            producer.send([f"READING rain {when} {0 if when % 2 else 9}"], until=FULL)
            assert is_accepted(producer, f"READING flow {when} 1")
            if when % 250 == 0:
                assert is_accepted(producer, f"PUMP p1 {when} on")
        lines = Records().room()
        assert lines[1] == "EVENTS 400 500" and lines[3] == "SENSOR rain 7500 0", lines


def expect_each_refused(producer, messages):
    """They all have the next number, so that each is judged by its room and not by its turn."""
    for group in in_groups(messages):
        producer.write(numbered(message, producer.accepted + 1) for message in group)
        for _ in group:
            reply = producer.read()
            assert reply == FULL, reply


def seconds_each(handle, messages):
    since = time.monotonic()
    handle(messages)
    return (time.monotonic() - since) / len(messages)


def a_large_plant_is_answered_quickly():
    """The least important sensors all have readings to spare, but those are within their reserves."""
    names = [f"s{i}-".ljust(64, "x") for i in range(5_000)]
    sensors = {name: policy(0, reserve=100) for name in names} | {"rain": policy(1)}
    steady = [f"READING {name} {when} 1" for when in range(120) for name in names]
    noise = [f"READING rain {when} {when % 2 * 9}" for when in range(600_000)]
    with running(dict(capacity=1_000_000, sensors=sensors)):
        producer = Producer()
        filling = seconds_each(producer.send, steady[:500_000])
        producer.send(noise[:500_000])
        held = sorted(f"SENSOR {name} 100 100" for name in names)
        assert Records().room() == ["SHARED 500000 500000", "EVENTS 0 0", "SENSOR rain 500000 0"] + held

        refusing = seconds_each(lambda messages: expect_each_refused(producer, messages), noise[500_000:])
        thinning = seconds_each(producer.send, steady[500_000:])
        print(f"µs a message: {filling * 1e6:.0f} filling, {refusing * 1e6:.0f} refused, {thinning * 1e6:.0f} thinning")

        # Visiting every sensor would take a hundred times as long. Thinning also waits for the disk.
        assert refusing < 10 * filling


older_data_is_counted()
a_noisy_sensor_shuts_out_nobody()
a_large_plant_is_answered_quickly()
