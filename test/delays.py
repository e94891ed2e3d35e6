#!/usr/bin/env python3
"""Times recovery from delays, in a town where every building competes for the same materials."""
import datetime
import random
import sys
import time

sys.dont_write_bytecode = True
from console import Console, start_server


def seconds_for(console, line):
    began = time.monotonic()
    console.send(line)
    return time.monotonic() - began


def june(day):
    return datetime.date(2027, 6, 1) + datetime.timedelta(day)


def book_shared_materials(console):
    """Gives every project some of every material on every ship. Returns how long loading took."""
    rng = random.Random(2)
    console.send("season 2027-06-01 2027-10-15")
    for material in range(25):
        console.send(f"material m{material} 100 1 1")
    for project in range(100):
        console.send(f"project p{project} {rng.randint(1, 100)}")

    seconds = 0
    for ship in range(8):
        for project in range(100):
            for stage in range(ship * 12 // 8, (ship + 1) * 12 // 8):
                needs = " ".join(f"m{m}={rng.randint(500, 1000)}" for m in range(25))
                console.send(f"stage p{project} s{stage} {rng.randint(8, 11)} {needs}")
        console.send(f"sailing s{ship} {june(1 + ship)} 28000 100000")
        seconds += seconds_for(console, f"load s{ship}")
    return seconds


def recover_from_delays(console):
    # The server cuts a command off after 10 s. Loading is the yardstick, so that this holds on a
    # slow machine too, and a second try allows for a busy one.
    limit = 2.5 * book_shared_materials(console)
    rng = random.Random(3)
    drawn = [[rng.randint(1, 120) for _ in range(8)] for _ in range(4)]
    for delays in drawn + [[7, 72, 101, 6, 103, 79, 45, 56]]:
        for ship, day in enumerate(delays):
            console.send(f"eta s{ship} {june(day)}")
        is_quick = any(seconds_for(console, "recover") <= limit for _ in range(2))
        assert is_quick, f"recovering from {delays} took over {limit:.1f} s"


server = start_server()
try:
    recover_from_delays(Console())
finally:
    server.kill()
