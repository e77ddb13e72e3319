#!/usr/bin/env python3
"""Has a producer fill the built server's disk. slow/disk.py does the same at full size."""
import os, pathlib, platform, sys, threading, time
from concurrent.futures import ThreadPoolExecutor
from contextlib import contextmanager, suppress

sys.dont_write_bytecode = True
from harness import DOWN, Down, Producer, Records, policy, running


def set_disk(megabytes):
    pathlib.Path("disk.new").write_text(str(megabytes * 1_000_000))
    os.replace("disk.new", "disk")


def on_small_disk(megabytes, capacity, keep_data=False):
    set_disk(megabytes)
    plant = dict(capacity=capacity, sensors={"a": policy(1), "b": policy(1)})
    return running(plant, keep_data=keep_data, wrapper=[sys.executable, pathlib.Path(__file__).parent / "small_disk.py"])


def noise(number):
    return f"READING {'ba'[number % 2]} {number} {(number - 1) // 2 % 2 * 9}"


def steady(number):
    return f"READING {'ba'[number % 2]} {number} 1"


def fill(reading, count):
    """Goes on from wherever the server got to, until ERR down. Returns how many it has accepted."""
    producer = Producer()
    producer.send(map(reading, range(producer.accepted + 1, count + 1)), until=DOWN)
    return producer.accepted


@contextmanager
def retrying(reading, count):
    stop = threading.Event()

    def retry():
        while fill(reading, count) < count and not stop.wait(1):
            pass

    with ThreadPoolExecutor() as pool:
        producer = pool.submit(retry)
        try:
            yield producer
        finally:
            stop.set()
        producer.result()


def collect(earlier, count, batch_size):
    """Goes on until all of the noise has been delivered, or ERR down. Returns how much has been."""
    records, deadline = Records(), time.monotonic() + 30
    with suppress(Down):
        while earlier + records.confirmed < count:
            assert time.monotonic() < deadline, f"the producer isn't accepted again after {records.confirmed}"
            for lines in records.batches(batch_size):
                for number, line in enumerate(lines, earlier + records.confirmed + 1):
                    assert line == noise(number)
                deadline = time.monotonic() + 30
            time.sleep(0.1)
    return earlier + records.confirmed


def all_that_is_accepted_can_be_delivered(megabytes, count, at_least):
    with on_small_disk(megabytes, capacity=3_000_000):
        accepted = fill(noise, count)
        print(f"{megabytes} MB took {accepted}")
        assert at_least <= accepted < count
        with retrying(noise, count):
            delivered = collect(0, count, batch_size=100)
            assert delivered == count, f"ERR down after {delivered}"


def a_disk_that_was_filled_can_be_cured(megabytes, count, seconds):
    # A server that isn't told how little is left fills the disk, as earlier versions did.
    pathlib.Path("boast").touch()
    with on_small_disk(megabytes, capacity=3_000_000):
        accepted = fill(noise, count)
        delivered = collect(0, count, batch_size=1_000)
        assert delivered < accepted < count
    os.remove("boast")

    with on_small_disk(megabytes, capacity=3_000_000, keep_data=True), retrying(noise, count):
        set_disk(2 * megabytes)
        time.sleep(seconds)
        delivered = collect(delivered, count, batch_size=1_000)
        assert delivered == count, f"ERR down after {delivered}"


def readings_that_are_thinned_never_fill_it(megabytes, count, capacity):
    with on_small_disk(megabytes, capacity), retrying(steady, count) as producer:
        producer.result(timeout=300)


if __name__ == "__main__":
    if (platform.system(), platform.machine()) != ("Linux", "x86_64"):
        pathlib.Path(os.environ["SKIP_FILE"]).write_text("small_disk.py needs Linux on x86-64")
        sys.exit()

    all_that_is_accepted_can_be_delivered(8, 200_000, at_least=40_000)
    a_disk_that_was_filled_can_be_cured(8, 500_000, seconds=5)
    readings_that_are_thinned_never_fill_it(6, 200_000, capacity=5_000)
