#!/usr/bin/env python3
"""Has the built server discard: on older data, at full size, through a kill, and short of memory."""
import sys, time

sys.dont_write_bytecode = True
from harness import FULL, Producer, Records, policy, running, unpack_data


def noise(sensor, when):
    return f"READING {sensor} {when} {0 if when % 2 else 9}"


def older_data_can_be_discarded():
    """The last version without DISCARD saved this: five of rain's, two confirmed and one handed out."""
    unpack_data("before-discard")
    with running(dict(capacity=8, sensors={"rain": policy(1, reserve=4), "flow": policy(2)}), keep_data=True):
        producer, records = Producer(), Records()
        flow, rain = ([noise(sensor, when) for when in range(6, 12)] for sensor in ["flow", "rain"])
        assert producer.send(flow, until=FULL) == 4 and producer.send(rain, until=FULL) == 1
        assert records.discard("rain") == 3
        assert producer.send(flow[4:], until=FULL) == 0 and producer.send(rain[1:], until=FULL) == 3
        assert records.receive_all() == ["READING rain 3 0"] + flow[:4] + rain[1:4]


def rain_and_flow(count):
    """This many of rain's readings, with one of flow's after every fourth."""
    readings = []
    for when in range(1, count + 1):
        readings.append(noise("rain", when))
        if when % 4 == 0:
            readings.append(f"READING flow {when // 4} 1")
    return readings


def only_flow(readings):
    return [reading for reading in readings if reading.startswith("READING flow")]


def a_full_backlog_is_discarded_quickly():
    readings = rain_and_flow(800_000)
    with running(dict(capacity=1_000_000, sensors={"rain": policy(1), "flow": policy(2)})):
        records = Records()
        assert Producer().send(readings) == 1_000_000
        since = time.monotonic()
        assert records.discard("rain") == 800_000
        seconds = time.monotonic() - since
        print(f"discarded 800,000 in {seconds:.1f} s")
        assert seconds < 10 and records.ask("STATUS") == "OK 200000 1000000"
        assert records.receive_all() == only_flow(readings)


def a_discard_that_was_killed_can_be_finished():
    readings = rain_and_flow(200_000)
    plant = dict(capacity=250_000, sensors={"rain": policy(1, reserve=100), "flow": policy(2)})
    with running(plant):
        assert Producer().send(readings) == 250_000
        records, watcher = Records(), Records()
        records.write(["DISCARD rain"])
        while (seen := watcher.waiting()) == 250_000:
            pass
    with running(plant, keep_data=True):
        records = Records()
        left = records.waiting() - 50_000
        print(f"the kill left {left}")
        assert left <= seen - 50_000 and records.discard("rain") == left
        assert records.receive_all() == only_flow(readings)


def discarding_works_while_memory_is_short(sensors, megabytes):
    """With many sensors, each one's readings are far apart, so a round copies the most rows."""
    names = [f"s{i}-".ljust(64, "x") for i in range(sensors)]
    readings = [noise(name, when) for when in range(600_000 // sensors) for name in names]
    with running(dict(capacity=100_000_000, sensors={name: policy(1) for name in names}), memory_mb=megabytes):
        producer, records = Producer(), Records()
        accepted = producer.send(readings, until=FULL)
        assert 30_000 < accepted < len(readings), accepted
        for i, name in enumerate(names):
            assert records.discard(name) == len(range(i, accepted, sensors))
        assert records.waiting() == 0

        # While the store rewrites its log, it holds on to the discarded rows, and memory stays short.
        deadline = time.monotonic() + 10
        while producer.send(readings[:1_000], until=FULL) < 1_000:
            assert time.monotonic() < deadline
            time.sleep(0.1)


older_data_can_be_discarded()
a_discard_that_was_killed_can_be_finished()
for sensors in [1, 60]:
    discarding_works_while_memory_is_short(sensors, megabytes=32)
a_full_backlog_is_discarded_quickly()
