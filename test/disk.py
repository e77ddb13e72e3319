#!/usr/bin/env python3
"""Has a producer fill the built server's disk. slow/disk.py does the same at full size."""
import json, os, pathlib, platform, shutil, sys, threading, time
from concurrent.futures import ThreadPoolExecutor
from contextlib import contextmanager

sys.dont_write_bytecode = True
from outage import Client, sign_in_records, start_server, token

DOWN = ["ERR", "down"]


def set_disk(megabytes):
    pathlib.Path("disk.new").write_text(str(megabytes * 1_000_000))
    os.replace("disk.new", "disk")


@contextmanager
def running(megabytes, capacity):
    policy = {"allowed_error": 0.5, "importance": 1}
    with open("plant.json", "w") as file:
        json.dump({"capacity": capacity, "sensors": {"a": policy, "b": policy}}, file)
    set_disk(megabytes)
    os.makedirs("data", mode=0o700, exist_ok=True)
    server = start_server(wrapper=[sys.executable, pathlib.Path(__file__).parent / "small_disk.py"])
    try:
        yield
    finally:
        server.kill()
        server.wait()


def noise(number):
    return f"{'ba'[number % 2]} {number} {(number - 1) // 2 % 2 * 9}"


def steady(number):
    return f"{'ba'[number % 2]} {number} 1"


def send(reading, count):
    """Goes on from wherever the server got to, until ERR down. Returns how many it has accepted."""
    client = Client()
    first = int(client.ask(f"PRODUCER {token('plc0')}")[1])
    for start in range(first, count + 1, 500):
        numbers = range(start, min(start + 500, count + 1))
        client.send(f"READING {number} {reading(number)}" for number in numbers)
        for number in numbers:
            reply = client.receive()
            if reply == DOWN:
                return number - 1
            assert reply == ["OK", str(number)], reply
    return count


@contextmanager
def retrying(reading, count):
    stop = threading.Event()

    def retry():
        while send(reading, count) < count and not stop.wait(1):
            pass

    with ThreadPoolExecutor() as pool:
        producer = pool.submit(retry)
        try:
            yield producer
        finally:
            stop.set()
        producer.result()


def collect(delivered, count, batch_size):
    """Goes on until all of the noise has been delivered, or ERR down. Returns how much has been."""
    records, deadline = sign_in_records(), time.monotonic() + 30
    while delivered < count:
        header = records.ask(f"FETCH {batch_size}")
        if header == DOWN:
            break
        if header == ["EMPTY"]:
            assert time.monotonic() < deadline, f"the producer isn't accepted again after {delivered}"
            time.sleep(0.1)
            continue

        size = int(header[2])
        for number in range(delivered + 1, delivered + size + 1):
            assert " ".join(records.receive()) == f"READING {noise(number)}"
        reply = records.ask(f"CONFIRM {header[1]}")
        if reply == DOWN:
            break
        assert reply == ["OK"], reply
        delivered, deadline = delivered + size, time.monotonic() + 30
    return delivered


def all_that_is_accepted_can_be_delivered(megabytes, count, at_least):
    with running(megabytes, capacity=3_000_000):
        accepted = send(noise, count)
        print(f"{megabytes} MB took {accepted}")
        assert at_least <= accepted < count
        with retrying(noise, count):
            delivered = collect(0, count, batch_size=100)
            assert delivered == count, f"ERR down after {delivered}"
    shutil.rmtree("data")


def a_disk_that_was_filled_can_be_cured(megabytes, count, seconds):
    # A server that isn't told how little is left fills the disk, as earlier versions did.
    pathlib.Path("boast").touch()
    with running(megabytes, capacity=3_000_000):
        accepted = send(noise, count)
        delivered = collect(0, count, batch_size=1_000)
        assert delivered < accepted < count
    os.remove("boast")

    with running(megabytes, capacity=3_000_000), retrying(noise, count):
        set_disk(2 * megabytes)
        time.sleep(seconds)
        delivered = collect(delivered, count, batch_size=1_000)
        assert delivered == count, f"ERR down after {delivered}"
    shutil.rmtree("data")


def readings_that_are_thinned_never_fill_it(megabytes, count, capacity):
    with running(megabytes, capacity), retrying(steady, count) as producer:
        producer.result(timeout=300)
    shutil.rmtree("data")


if __name__ == "__main__":
    if (platform.system(), platform.machine()) != ("Linux", "x86_64"):
        pathlib.Path(os.environ["SKIP_FILE"]).write_text("small_disk.py needs Linux on x86-64")
        sys.exit()

    all_that_is_accepted_can_be_delivered(8, 200_000, at_least=40_000)
    a_disk_that_was_filled_can_be_cured(8, 500_000, seconds=5)
    readings_that_are_thinned_never_fill_it(6, 200_000, capacity=5_000)
