#!/usr/bin/env python3
"""Has producers try to take all of the built server's connections, which go by its memory limit."""
import random, socket, sys

sys.dont_write_bytecode = True
from harness import Client, Records, policy, running, token

PLANT = {"capacity": 1_000, "sensors": {}}


def sign_in(producer):
    """Returns the connection, which is left open even if it's refused, and whether it got in."""
    client = Client()
    reply = client.ask(f"PRODUCER {token(producer)}")
    assert reply in ("OK 1", "ERR busy"), reply
    return client, reply == "OK 1"


def one_producer_shuts_out_nobody():
    with running(PLANT, memory_mb=32, producers=["plc", "rtu"]):
        tries = [sign_in("plc") for _ in range(40)]
        records = Records()
        assert sign_in("rtu")[1]
        assert tries[0][0].ask("PUMP 1 p1 1 on") == "OK 1"
        assert records.fetch() == (1, ["PUMP p1 1 on"])


def each_producer_gets_half_of_what_is_left():
    plant = {"capacity": 6, "sensors": {"flow": policy(1)}}
    with running(plant, memory_mb=32, producers=["plc", "rtu"]):
        tries = [sign_in("plc") for _ in range(13)] + [sign_in("rtu") for _ in range(7)]
        assert [got_in for _, got_in in tries] == [True] * 12 + [False] + [True] * 6 + [False]
        Records()


def many_producers_leave_room_for_the_records_system():
    names = [f"plc{i}" for i in range(40)]
    with running(PLANT, memory_mb=32, producers=names):
        tries = [sign_in(name) for name in names]
        Records()
        assert tries[0][1]


def hang_up(client):
    client.socket.shutdown(socket.SHUT_WR)
    assert client.read() == ""


def nobody_is_shut_out(seed):
    """Draws the memory, the producers, and the order in which they connect and leave."""
    rng = random.Random(seed)
    megabytes = rng.randint(24, 64)
    names = [f"plc{i}" for i in range([1, 2, 5, 100][seed % 4])]
    with running(PLANT, memory_mb=megabytes, producers=names + ["rtu"]):
        held = []
        for _ in range(3 * megabytes):
            if held and rng.random() < 0.2:
                hang_up(held.pop(rng.randrange(len(held)))[1])
            else:
                name = rng.choice(names)
                client, got_in = sign_in(name)
                if got_in:
                    held.append((name, client))

            hang_up(Records())
            if len({name for name, _ in held}) <= 1:
                client, got_in = sign_in("rtu")
                assert got_in, seed
                hang_up(client)

        # None was closed to make room, and each gives its place back however it ends.
        for _, client in held:
            assert client.ask("PUMP 2 p1 1 on") == "ERR expected 1", seed
            assert client.ask(rng.choice(["bad", "x" * 600])) == "ERR bad", seed
            hang_up(client)
        again = [sign_in(name) for name, _ in held[:megabytes // 4]]
        assert all(got_in for _, got_in in again), seed


one_producer_shuts_out_nobody()
each_producer_gets_half_of_what_is_left()
many_producers_leave_room_for_the_records_system()
for seed in range(8):
    nobody_is_shut_out(seed)
