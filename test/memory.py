#!/usr/bin/env python3
"""Runs the built server with a capacity that its memory can't hold."""
import json, os, sys

sys.dont_write_bytecode = True
from outage import ALLOWED, Client, message_line, start_server, token


def start(megabytes, sensors):
    policies = {name: {"allowed_error": ALLOWED / 1e6, "importance": i} for i, name in enumerate(sensors)}
    with open("plant.json", "w") as file:
        json.dump({"capacity": 100_000_000, "sensors": policies}, file)
    os.environ["STET_MEMORY"] = f"{megabytes}M"
    return start_server()


def send(messages):
    """Goes on from wherever the server got to. Returns how many it has, and any refusal."""
    client = Client()
    accepted = int(client.ask(f"PRODUCER {token('plc0')}")[1]) - 1
    while group := messages[accepted:accepted + 500]:
        client.send(message_line(accepted + 1 + i, message) for i, message in enumerate(group))
        for _ in group:
            reply = client.receive()
            if reply != ["OK", str(accepted + 1)]:
                return accepted, reply
            accepted += 1
    return accepted, None


def steady_readings_make_room():
    sensor = "x" * 64
    messages = [("READING", sensor, time, 0) for time in range(300_000)] + [("PUMP", "p1", 0, "on")]
    server = start(32, [sensor])
    try:
        outcome = send(messages)
        assert outcome == (len(messages), None), outcome
    finally:
        server.kill()
        server.wait()


steady_readings_make_room()
