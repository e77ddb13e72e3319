"""Sets what the server delivered beside what was sent, with exact arithmetic of its own.

What was sent is a list of (verb, name, time, value or state). Values and errors are in millionths.
"""
from decimal import Decimal

ALLOWED = 50_000  # Each sensor that's judged here has this allowed error.


def as_message(sent):
    verb, name, when, value = sent
    return f"{verb} {name} {when} {Decimal(value).scaleb(-6) if verb == 'READING' else value}"


def millionths(text):
    return int(Decimal(text).scaleb(6))


def check(sent, delivered):
    """Fails unless each of them was delivered in its name's order, or is within a stretch's error."""
    owed, previous = {}, {}
    for message in reversed(sent):
        owed.setdefault(message[1], []).append(message)

    for verb, name, *rest in map(str.split, delivered):
        if verb == "STRETCH":
            t0, v0, t1, v1 = int(rest[0]), millionths(rest[1]), int(rest[2]), millionths(rest[3])
            error = millionths(rest[5])
            assert previous[name] == ("READING", name, t0, v0) and error <= ALLOWED
            for _ in range(int(rest[4])):
                _, _, t, v = owed[name].pop()
                assert abs(v * (t1 - t0) - v0 * (t1 - t) - v1 * (t - t0)) <= error * (t1 - t0)
            previous[name] = ("READING", name, t1, v1)
        else:
            previous[name] = (verb, name, int(rest[0]), millionths(rest[1]) if verb == "READING" else rest[1])
        assert owed[name].pop() == previous[name]

    assert not any(owed.values())


def has_spare(delivered):
    """Whether any reading is near enough to the line between its neighbors to be removed."""
    curves = {}
    for verb, name, *rest in map(str.split, delivered):
        if verb == "READING":
            curves.setdefault(name, []).append((int(rest[0]), millionths(rest[1]), 0))
        elif verb == "STRETCH":
            curves.setdefault(name, []).append((int(rest[2]), millionths(rest[3]), millionths(rest[5])))

    return any(
        abs(v * (t1 - t0) - v0 * (t1 - t) - v1 * (t - t0)) <= (ALLOWED - max(before, after)) * (t1 - t0)
        for curve in curves.values()
        for (t0, v0, _), (t, v, before), (t1, v1, after) in zip(curve, curve[1:], curve[2:])
    )
