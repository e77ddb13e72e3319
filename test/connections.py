#!/usr/bin/env python3
"""Has producers try to take all of the built server's connections, which go by its memory limit."""
import json, os, shutil, sys
from contextlib import contextmanager

sys.dont_write_bytecode = True
from outage import Client, fetch, sign_in_records, start_server, token


@contextmanager
def running(megabytes, producers):
    with open("plant.json", "w") as file:
        json.dump({"capacity": 1_000, "sensors": {}}, file)
    os.environ["STET_MEMORY"] = f"{megabytes}M"
    server = start_server(producers)
    try:
        yield
    finally:
        server.kill()
        server.wait()
    shutil.rmtree("data")


def sign_in(producer):
    """Returns the connection, which is left open even if it's refused, and whether it got in."""
    client = Client()
    reply = client.ask(f"PRODUCER {token(producer)}")
    assert reply in (["OK", "1"], ["ERR", "busy"]), reply
    return client, reply[0] == "OK"


def one_producer_shuts_out_nobody():
    with running(32, ["plc", "rtu"]):
        tries = [sign_in("plc") for _ in range(40)]
        records = sign_in_records()
        assert sign_in("rtu")[1]
        assert tries[0][0].ask("PUMP 1 p1 1 on") == ["OK", "1"]
        assert fetch(records) == ("1", [["PUMP", "p1", "1", "on"]])


def many_producers_leave_room_for_the_records_system():
    names = [f"plc{i}" for i in range(40)]
    with running(32, names):
        tries = [sign_in(name) for name in names]
        sign_in_records()
        assert tries[0][1]


one_producer_shuts_out_nobody()
many_producers_leave_room_for_the_records_system()
