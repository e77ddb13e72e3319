#!/usr/bin/env python3
"""Runs the built server with reserves: on older data, beside a noisy sensor, and at full size."""
import json, pathlib, shutil, sys, tarfile, time
from contextlib import contextmanager

sys.dont_write_bytecode = True
from outage import Client, fetch, sign_in_records, start_server, token

FULL = ["ERR", "full"]


def policy(importance, **rest):
    return {"allowed_error": 0.5, "importance": importance, **rest}


class Producer:
    """Gives up each message that's refused, and sends the next under the same number."""

    def __init__(self):
        self.client = Client()
        self.number = int(self.client.ask(f"PRODUCER {token('plc0')}")[1])

    def send(self, verb, rest):
        reply = self.client.ask(f"{verb} {self.number} {rest}")
        if reply == FULL:
            return False
        assert reply == ["OK", str(self.number)], reply
        self.number += 1
        return True

    def stream(self, readings, accepted):
        """Sends readings that are all accepted or all refused. Returns the seconds that each took."""
        since = time.monotonic()
        for at in range(0, len(readings), 500):
            group = readings[at:at + 500]
            self.client.send(f"READING {self.number + i * accepted} {rest}" for i, rest in enumerate(group))
            for _ in group:
                reply = self.client.receive()
                assert reply == (["OK", str(self.number)] if accepted else FULL), reply
                self.number += accepted
        return (time.monotonic() - since) / len(readings)


@contextmanager
def running(**plant):
    with open("plant.json", "w") as file:
        json.dump(plant, file)
    server = start_server()
    try:
        yield Producer(), sign_in_records()
    finally:
        server.kill()
        server.wait()
    shutil.rmtree("data")


def room(records):
    word, count = records.ask("ROOM")
    assert word == "ROOM"
    return [" ".join(records.receive()) for _ in range(int(count))]


def unpack_older_data():
    """The last version without reserves saved this: a capacity of 6, and rain's 0, 9, 0, 9, 0."""
    with tarfile.open(pathlib.Path(__file__).parent / "saved" / "before-reserves.tar.gz") as archive:
        archive.extractall()


def older_data_is_counted():
    unpack_older_data()
    with running(capacity=6, event_reserve=3, sensors={"flow": policy(2)}) as (producer, records):
        assert room(records) == ["SHARED 5 3", "EVENTS 0 3", "SENSOR flow 0 0", "SENSOR rain 5 0"]
        assert not producer.send("READING", "flow 1 0")
        assert producer.send("PUMP", "p1 1 on") and not producer.send("PUMP", "p1 2 off")
        number, entries = fetch(records)
        assert len(entries) == 6 and records.ask(f"CONFIRM {number}") == ["OK"]
        assert room(records) == ["SHARED 0 3", "EVENTS 0 3", "SENSOR flow 0 0"]

    # With the file unchanged, the server counts nothing as it starts.
    for reserve, shared in [(0, "SHARED 5 6"), (2, "SHARED 3 4")]:
        unpack_older_data()
        with running(capacity=6, sensors={"rain": policy(1, reserve=reserve), "flow": policy(2)}) as (producer, records):
            assert room(records) == [shared, "EVENTS 0 0", "SENSOR flow 0 0", f"SENSOR rain 5 {reserve}"]
            assert producer.send("PUMP", "p1 1 on") and not producer.send("PUMP", "p1 2 off")


def a_noisy_sensor_shuts_out_nobody():
    sensors = {"rain": policy(1), "flow": policy(2, reserve=2_000)}
    with running(capacity=10_000, event_reserve=500, sensors=sensors) as (producer, records):
        for when in range(1, 100_001):
            producer.send("READING", f"rain {when} {0 if when % 2 else 9}")
            assert producer.send("READING", f"flow {when} 1")
            if when % 250 == 0:
                assert producer.send("PUMP", f"p1 {when} on")
        lines = room(records)
        assert lines[1] == "EVENTS 400 500" and lines[3] == "SENSOR rain 7500 0", lines


def a_large_plant_is_answered_quickly():
    """The least important sensors all have readings to spare, but those are within their reserves."""
    names = [f"s{i}-".ljust(64, "x") for i in range(5_000)]
    sensors = {name: policy(0, reserve=100) for name in names} | {"rain": policy(1)}
    steady = [f"{name} {when} 1" for when in range(120) for name in names]
    noise = [f"rain {when} {when % 2 * 9}" for when in range(600_000)]
    with running(capacity=1_000_000, sensors=sensors) as (producer, records):
        filling = producer.stream(steady[:500_000], accepted=True)
        producer.stream(noise[:500_000], accepted=True)
        held = sorted(f"SENSOR {name} 100 100" for name in names)
        assert room(records) == ["SHARED 500000 500000", "EVENTS 0 0", "SENSOR rain 500000 0"] + held

        refusing = producer.stream(noise[500_000:], accepted=False)
        thinning = producer.stream(steady[500_000:], accepted=True)
        print(f"µs a message: {filling * 1e6:.0f} filling, {refusing * 1e6:.0f} refused, {thinning * 1e6:.0f} thinning")

        # Visiting every sensor would take a hundred times as long. Thinning also waits for the disk.
        assert refusing < 10 * filling


older_data_is_counted()
a_noisy_sensor_shuts_out_nobody()
a_large_plant_is_answered_quickly()
