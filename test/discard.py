#!/usr/bin/env python3
"""Has the built server discard: on older data, at full size, through a kill, and short of memory."""
import json, os, pathlib, shutil, sys, tarfile, time
from contextlib import contextmanager

sys.dont_write_bytecode = True
from outage import Client, fetch, sign_in_records, start_server, token


def policy(importance, **rest):
    return {"allowed_error": 0.5, "importance": importance, **rest}


@contextmanager
def running(**plant):
    with open("plant.json", "w") as file:
        json.dump(plant, file)
    server = start_server()
    try:
        yield sign_in_records()
    finally:
        server.kill()
        server.wait()


def send(readings):
    """Returns how many were accepted before one got ERR full."""
    client = Client()
    first = int(client.ask(f"PRODUCER {token('plc0')}")[1])
    for at in range(0, len(readings), 500):
        group = range(at, min(at + 500, len(readings)))
        client.send(f"READING {first + i} {readings[i]}" for i in group)
        for i in group:
            reply = client.receive()
            if reply == ["ERR", "full"]:
                return i
            assert reply == ["OK", str(first + i)], reply
    return len(readings)


def receive_all(records):
    lines = []
    while batch := fetch(records):
        lines += map(" ".join, batch[1])
        assert records.ask(f"CONFIRM {batch[0]}") == ["OK"]
    return lines


def as_delivered(readings):
    return [f"READING {reading}" for reading in readings]


def noise(sensor, when):
    return f"{sensor} {when} {0 if when % 2 else 9}"


def waiting(records):
    return int(records.ask("STATUS")[1])


def older_data_can_be_discarded():
    """The last version without DISCARD saved this: five of rain's, two confirmed and one handed out."""
    with tarfile.open(pathlib.Path(__file__).parent / "saved" / "before-discard.tar.gz") as archive:
        archive.extractall()
    with running(capacity=8, sensors={"rain": policy(1, reserve=4), "flow": policy(2)}) as records:
        flow, rain = ([noise(sensor, when) for when in range(6, 12)] for sensor in ["flow", "rain"])
        assert send(flow) == 4 and send(rain) == 1
        assert records.ask("DISCARD rain") == ["OK", "3"]
        assert send(flow[4:]) == 0 and send(rain[1:]) == 3
        assert receive_all(records) == as_delivered(["rain 3 0"] + flow[:4] + rain[1:4])
    shutil.rmtree("data")


def rain_and_flow(count):
    """This many of rain's readings, with one of flow's after every fourth."""
    readings = []
    for when in range(1, count + 1):
        readings.append(noise("rain", when))
        if when % 4 == 0:
            readings.append(f"flow {when // 4} 1")
    return readings


def a_full_backlog_is_discarded_quickly():
    readings = rain_and_flow(800_000)
    with running(capacity=1_000_000, sensors={"rain": policy(1), "flow": policy(2)}) as records:
        assert send(readings) == 1_000_000
        since = time.monotonic()
        assert records.ask("DISCARD rain") == ["OK", "800000"]
        seconds = time.monotonic() - since
        print(f"discarded 800,000 in {seconds:.1f} s")
        assert seconds < 10 and records.ask("STATUS") == ["OK", "200000", "1000000"]
        assert receive_all(records) == as_delivered(it for it in readings if it.startswith("flow"))
    shutil.rmtree("data")


def a_discard_that_was_killed_can_be_finished():
    readings = rain_and_flow(200_000)
    plant = dict(capacity=250_000, sensors={"rain": policy(1, reserve=100), "flow": policy(2)})
    with running(**plant) as records:
        assert send(readings) == 250_000
        watcher = sign_in_records()
        records.send(["DISCARD rain"])
        while (seen := waiting(watcher)) == 250_000:
            pass
    with running(**plant) as records:
        left = waiting(records) - 50_000
        print(f"the kill left {left}")
        assert left <= seen - 50_000 and records.ask("DISCARD rain") == ["OK", str(left)]
        assert receive_all(records) == as_delivered(it for it in readings if it.startswith("flow"))
    shutil.rmtree("data")


def discarding_works_while_memory_is_short(sensors, megabytes):
    """With many sensors, each one's readings are far apart, so a round copies the most rows."""
    names = [f"s{i}-".ljust(64, "x") for i in range(sensors)]
    readings = [noise(name, when) for when in range(600_000 // sensors) for name in names]
    os.environ["STET_MEMORY"] = f"{megabytes}M"
    with running(capacity=100_000_000, sensors={name: policy(1) for name in names}) as records:
        accepted = send(readings)
        assert 30_000 < accepted < len(readings), accepted
        for i, name in enumerate(names):
            assert records.ask(f"DISCARD {name}") == ["OK", str(len(range(i, accepted, sensors)))]
        assert waiting(records) == 0

        # While the store rewrites its log, it holds on to the discarded rows, and memory stays short.
        deadline = time.monotonic() + 10
        while send(readings[:1_000]) < 1_000:
            assert time.monotonic() < deadline
            time.sleep(0.1)
    del os.environ["STET_MEMORY"]
    shutil.rmtree("data")


older_data_can_be_discarded()
a_discard_that_was_killed_can_be_finished()
for sensors in [1, 60]:
    discarding_works_while_memory_is_short(sensors, megabytes=32)
a_full_backlog_is_discarded_quickly()
