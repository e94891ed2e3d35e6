#!/usr/bin/env python3
"""Fills every quota of the built server, runs each command on that town, and restarts it. Then it
times recovery in a town where every building competes for the same materials."""
import datetime
import os
import random
import re
import socket
import subprocess
import time
from concurrent.futures import ThreadPoolExecutor

PORT = int(os.environ["PORT"])
slowest = {}


def start_server(folder="data"):
    command = [os.environ["PROGRAM"], "--port", str(PORT), "--data", folder]
    server = subprocess.Popen(command, stdout=subprocess.PIPE)
    assert server.stdout.readline().startswith(b"listening")
    return server


class Console:
    def __init__(self):
        self.stream = socket.create_connection(("127.0.0.1", PORT), timeout=60).makefile("rw")
        self.stream.readline()

    def send(self, line):
        began = time.monotonic()
        print(line, file=self.stream, flush=True)
        reply = [self.stream.readline()]
        while reply[-1].startswith(" "):
            reply.append(self.stream.readline())
        assert reply[-1].startswith("ok"), f"{line[:60]} gave {reply[-1]!r}"
        verb = line.split()[0]
        slowest[verb] = max(slowest.get(verb, 0), time.monotonic() - began)
        return "".join(reply)


def name(kind, number):
    return f"{kind}-{number}-".ljust(32, "x")


def closed_in(reply):
    return int(re.search(r"^ok (\d+) of 100", reply, re.M)[1])


def describe_town(console):
    rng = random.Random(1)
    console.send("season 2027-06-01 2027-10-15")
    for material in range(300):
        crate = f"{rng.randint(50_000, 1_000_000)} {rng.randint(5, 500)} {rng.randint(5, 500)}"
        console.send(f"material {name('m', material)} {crate}")
        console.send(f"stock {name('m', material)} {rng.randint(0, 3_000_000)}")
    for project in range(100):
        console.send(f"project {name('p', project)} {rng.randint(1, 100)}")
        for stage in range(12):
            needs = (f"{name('m', m)}={rng.randint(1, 1_000_000)}" for m in rng.sample(range(300), 25))
            days = rng.randint(1, 9)
            console.send(f"stage {name('p', project)} {name('s', stage)} {days} {' '.join(needs)}")
        console.send(f"weathertight {name('p', project)} {name('s', 8)}")
        if project % 10 == 0:
            console.send(f"protect {name('p', project)}")


def ship_and_recover(console):
    console.send("allot")
    for ship in range(8):
        console.send(f"sailing s{ship} 2027-07-{1 + 4 * ship:02} 600000 600000")
    with ThreadPoolExecutor(8) as pool:
        plans = set(pool.map(lambda _: Console().send("plan s0"), range(8)))
    assert len(plans) == 1

    for ship in range(8):
        reply = console.send(f"load s{ship}")
        kg, liters = re.search(r"with (\d+) of 600000 kg and (\d+) of 600000 L", reply).groups()
        assert 540_000 <= max(int(kg), int(liters)) <= 600_000
    loaded = closed_in(reply)
    assert loaded >= 30

    for first in (1, 501):
        proposal = console.send("left s0 " + " ".join(map(str, range(first, first + 500))))
    damaged = closed_in(console.send("status"))
    accepted = closed_in(console.send(proposal.rsplit(": ", 1)[1].strip()))
    assert damaged < loaded and damaged < accepted == closed_in(proposal)

    for line in ["recover", "eta s7 2027-09-30", "cancel s6", "land s0", "materials", "sailings"]:
        console.send(line)
    console.send(f"show {name('p', 1)}")
    console.send(f"drop {name('p', 1)} {name('s', 0)}")
    console.send(f"release {name('p', 1)}")


def seconds_for(console, line):
    began = time.monotonic()
    console.send(line)
    return time.monotonic() - began


def june(day):
    return datetime.date(2027, 6, 1) + datetime.timedelta(day)


def book_shared_materials(console):
    """Gives every project some of every material on every ship. Returns how long loading took."""
    rng = random.Random(2)
    console.send("season 2027-06-01 2027-10-15")
    for material in range(25):
        console.send(f"material m{material} 100 1 1")
    for project in range(100):
        console.send(f"project p{project} {rng.randint(1, 100)}")

    seconds = 0
    for ship in range(8):
        for project in range(100):
            for stage in range(ship * 12 // 8, (ship + 1) * 12 // 8):
                needs = " ".join(f"m{m}={rng.randint(500, 1000)}" for m in range(25))
                console.send(f"stage p{project} s{stage} {rng.randint(8, 11)} {needs}")
        console.send(f"sailing s{ship} {june(1 + ship)} 28000 100000")
        seconds += seconds_for(console, f"load s{ship}")
    return seconds


def recover_from_delays(console):
    # The server cuts a command off after 10 s. Loading is the yardstick, so that this holds on a
    # slow machine too, and a second try allows for a busy one.
    limit = 2.5 * book_shared_materials(console)
    rng = random.Random(3)
    drawn = [[rng.randint(1, 120) for _ in range(8)] for _ in range(4)]
    for delays in drawn + [[7, 72, 101, 6, 103, 79, 45, 56]]:
        for ship, day in enumerate(delays):
            console.send(f"eta s{ship} {june(day)}")
        is_quick = any(seconds_for(console, "recover") <= limit for _ in range(2))
        assert is_quick, f"recovering from {delays} took over {limit:.1f} s"


server = start_server()
try:
    console = Console()
    describe_town(console)
    ship_and_recover(console)
    status = console.send("status")

    server.kill()
    server.wait()
    server = start_server()
    assert Console().send("status") == status

    server.terminate()
    assert server.wait(timeout=20) == 0

    server = start_server("shared")
    recover_from_delays(Console())
    print("slowest replies:", ", ".join(f"{verb} {took:.2f} s" for verb, took in slowest.items()))
finally:
    server.kill()
