#!/usr/bin/env python3
"""Runs the built server on the largest grid, and asks it questions from many phones at once.

Pass a number of stations to try more than the default. Each has a gauge and a reach of its own."""
import contextlib, hmac, json, math, os, random, select, socket, subprocess, sys, time

SIDE, CELL, KEY = 1000, 0.001, b"a key for this test"
STATIONS = int(sys.argv[1]) if len(sys.argv) > 1 else 4
ADDRESS = ("127.0.0.1", int(os.environ["PORT"]))


def write_rough_ground(rng):
    with open("ground.asc", "w") as out:
        out.write(f"ncols {SIDE} nrows {SIDE} xllcorner 89 yllcorner 25 cellsize {CELL}\n")
        for _ in range(SIDE):
            out.write(" ".join(f"{rng.uniform(18, 21):.2f}" for _ in range(SIDE)) + "\n")


def embanked_district(rng, fall=0.05):
    """A river along the eastern edge, behind an embankment of 5,000 pieces."""

    def station(i):
        north, south = 26 - i / STATIONS, 26 - (i + 1) / STATIONS
        channel = [[north, 89.99], [north, 90], [south, 90], [south, 89.99]]
        return {"name": f"s{i}", "gauge": {"max_gap_minutes": 60, "highest_level": 23.5}, "channel": channel}

    def stretch(i):
        return {"from": f"s{i}", "to": f"s{i + 1}", "fastest_minutes": 10, "slowest_minutes": 15, "fall": fall}

    return {
        "drain_minutes": 2880,
        "margin": 0.3,
        "stations": [station(i) for i in range(STATIONS)],
        "stretches": [stretch(i) for i in range(STATIONS - 1)],
        "embankments": [{"crest": [[25 + i / 5000, rng.uniform(89.98, 89.981), 23] for i in range(5001)]}],
        "roads": [{"shelter": "School", "surface": [[25.001, 89.9, 22], [25.001, 89.001, 22]]}],
    }


def surveyed_district():
    """A river that winds from corner to corner, with a khal along its western bank that has no
    readings. Every line on the map has 50,000 points."""

    def line(offset, *height):
        parts = (i / 50_000 for i in range(50_000))
        return [[25 + part, 89.02 + 0.95 * part + 0.008 * math.sin(60 * part) + offset, *height] for part in parts]

    return {
        "drain_minutes": 0,
        "margin": 0.3,
        "stations": [
            {"name": "s0", "gauge": {"max_gap_minutes": 60}, "channel": line(0) + line(0.01)[::-1]},
            {"name": "khal", "gauge": {"max_gap_minutes": 60}, "channel": line(-0.0005) + line(0)[::-1]},
        ],
        "embankments": [{"crest": line(-0.002, 23)}],
        "roads": [{"shelter": "School", "surface": line(-0.004, 22)}],
    }


def valley_district(rng):
    """The embanked district, with a road that runs down the whole valley, past every reach."""
    road = {"shelter": "School", "surface": [[25.999, 89.9, 22], [25.001, 89.9, 22]]}
    return {**embanked_district(rng, fall=0.02), "follow_valley": True, "roads": [road]}


def braided_district():
    """Rivers that run side by side across the whole map, with the first in the east."""

    def station(i):
        west = 89.995 - 0.99 * i / STATIONS
        channel = [[25, west], [26, west], [26, west + 0.002], [25, west + 0.002]]
        return {"name": f"r{i}" if i else "s0", "gauge": {"max_gap_minutes": 60}, "channel": channel}

    return {"drain_minutes": 0, "margin": 0.3, "stations": [station(i) for i in range(STATIONS)]}


@contextlib.contextmanager
def serving(district):
    with open("map.json", "w") as out:
        json.dump(district, out)

    began = time.time()
    options = ["--listen", "%s:%d" % ADDRESS, "--ground", "ground.asc", "--map", "map.json"]
    server = subprocess.Popen([os.environ["PROGRAM"], *options], env={"GAUGE_KEY": KEY}, stdout=subprocess.PIPE)
    try:
        assert select.select([server.stdout], [], [], 60)[0], "it didn't start within a minute"
        assert server.stdout.readline().startswith(b"listening")
        print(f"startup took {time.time() - began:.1f} s")
        yield
        server.terminate()
        assert server.wait(30) == 0
    finally:
        server.kill()


def connect():
    client = socket.socket(socket.AF_INET, socket.SOCK_DGRAM)
    client.settimeout(30)
    client.connect(ADDRESS)
    return client


def report(client, gauge, minutes_ago, level, revision=0):
    at = time.strftime("%Y-%m-%dT%H:%M:00Z", time.gmtime(time.time() - 60 * minutes_ago))
    message = f"LEVEL s{gauge} {at} {level} {revision}".encode()
    client.send(message + b" " + hmac.new(KEY, message, "sha256").hexdigest().encode())
    reply = client.recv(512)
    assert reply.startswith(b"OK"), reply
    return reply


def ask_from_many_phones(warning, detail):
    rng, phones, began = random.Random(2), [connect() for _ in range(50)], time.time()
    for _ in range(20):
        for phone in phones:
            phone.send(f"WHEN {rng.uniform(25, 26):.5f} {rng.uniform(89, 89.97):.5f}".encode())
        for phone in phones:
            reply = phone.recv(512).decode()
            assert reply.startswith(f"{warning} age=") and detail in reply, reply
    print(f"1000 replies of {warning} took {time.time() - began:.2f} s")


rng = random.Random(1)
write_rough_ground(rng)
with serving(embanked_district(rng)):
    ask_from_many_phones("UNKNOWN", "road=unknown")

    feed = connect()
    for gauge in range(STATIONS):
        for minutes_ago in range(2880 + 15 * (STATIONS - gauge), 0, -15):
            report(feed, gauge, minutes_ago, "22.00")
    ask_from_many_phones("CLEAR", "road=open")

    report(feed, 0, 0, "23.50")
    ask_from_many_phones("FLOOD", "road=cut:")

# The high reading is still in the data folder.
with serving(valley_district(rng)):
    ask_from_many_phones("FLOOD", "road=cut:")

    # In the far south, the water is lower by every stretch's fall.
    phone = connect()
    phone.send(b"WHEN 25.0005 89.5005".ljust(60))
    details = dict(word.split("=") for word in phone.recv(512).decode().split()[1:])
    assert round(100 * (float(details["ponded"][:-1]) - float(details["depth"][:-1]))) == 2 * (STATIONS - 1), details

    # A slipped decimal point makes it no deeper, since the river was at its highest level already.
    assert report(connect(), 0, 5, "235.00", revision=1).endswith(b" suspect")
    phone.send(b"WHEN 25.0005 89.5005".ljust(60))
    later = dict(word.split("=") for word in phone.recv(512).decode().split()[1:])
    assert (later["depth"], later["ponded"]) == (details["depth"], details["ponded"]), later

for follow_valley in [False, True]:
    with serving({**surveyed_district(), "follow_valley": follow_valley}):
        ask_from_many_phones("FLOOD", "depth=")

    # The first river's flood crosses all the others, which have no readings.
    with serving({**braided_district(), "follow_valley": follow_valley}):
        ask_from_many_phones("FLOOD", "depth=")
