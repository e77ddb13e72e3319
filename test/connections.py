#!/usr/bin/env python3
"""Has producers try to take all of the built server's connections, which go by its memory limit."""
import json, os, random, shutil, socket, sys
from contextlib import contextmanager

sys.dont_write_bytecode = True
from outage import Client, fetch, sign_in_records, start_server, token


@contextmanager
def running(megabytes, producers):
    with open("plant.json", "w") as file:
        json.dump({"capacity": 1_000, "sensors": {}}, file)
    os.environ["STET_MEMORY"] = f"{megabytes}M"
    server = start_server(producers)
    try:
        yield
    finally:
        server.kill()
        server.wait()
    shutil.rmtree("data")


def sign_in(producer):
    """Returns the connection, which is left open even if it's refused, and whether it got in."""
    client = Client()
    reply = client.ask(f"PRODUCER {token(producer)}")
    assert reply in (["OK", "1"], ["ERR", "busy"]), reply
    return client, reply[0] == "OK"


def one_producer_shuts_out_nobody():
    with running(32, ["plc", "rtu"]):
        tries = [sign_in("plc") for _ in range(40)]
        records = sign_in_records()
        assert sign_in("rtu")[1]
        assert tries[0][0].ask("PUMP 1 p1 1 on") == ["OK", "1"]
        assert fetch(records) == ("1", [["PUMP", "p1", "1", "on"]])


def many_producers_leave_room_for_the_records_system():
    names = [f"plc{i}" for i in range(40)]
    with running(32, names):
        tries = [sign_in(name) for name in names]
        sign_in_records()
        assert tries[0][1]


def hang_up(client):
    client.socket.shutdown(socket.SHUT_WR)
    assert client.receive() == []


def nobody_is_shut_out(seed):
    """Draws the memory, the producers, and the order in which they connect and leave."""
    rng = random.Random(seed)
    megabytes = rng.randint(24, 64)
    names = [f"plc{i}" for i in range([1, 2, 5, 100][seed % 4])]
    with running(megabytes, names + ["rtu"]):
        held = []
        for _ in range(3 * megabytes):
            if held and rng.random() < 0.2:
                hang_up(held.pop(rng.randrange(len(held)))[1])
            else:
                name = rng.choice(names)
                client, got_in = sign_in(name)
                if got_in:
                    held.append((name, client))

            hang_up(sign_in_records())
            if len({name for name, _ in held}) <= 1:
                client, got_in = sign_in("rtu")
                assert got_in, seed
                hang_up(client)

        # None was closed to make room, and each gives its place back however it ends.
        for _, client in held:
            assert client.ask("PUMP 2 p1 1 on") == ["ERR", "expected", "1"], seed
            assert client.ask(rng.choice(["bad", "x" * 600])) == ["ERR", "bad"], seed
            hang_up(client)
        again = [sign_in(name) for name, _ in held[:megabytes // 4]]
        assert all(got_in for _, got_in in again), seed


one_producer_shuts_out_nobody()
many_producers_leave_room_for_the_records_system()
for seed in range(8):
    nobody_is_shut_out(seed)
