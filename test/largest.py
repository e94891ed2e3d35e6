#!/usr/bin/env python3
"""Fills every quota of the built server, runs each command on that town, and restarts it."""
import re
import sys
from concurrent.futures import ThreadPoolExecutor

sys.dont_write_bytecode = True
from console import Console, closed_in, describe_town, name, slowest, start_server


def priority_gained(console, replies):
    projects = set(re.findall(r"^  (\S+): gains .*; closed in on", replies, re.M))
    return sum(int(console.send(f"show {project}").split()[-1]) for project in projects)


def ship_and_recover(console):
    console.send("allot")
    console.send("sailing dinghy 2027-06-01 1 1")
    assert console.send("plan dinghy").count("is too big for dinghy") == 100
    console.send("cancel dinghy")
    for ship in range(8):
        console.send(f"sailing s{ship} 2027-07-{1 + 4 * ship:02} 600000 600000")
    with ThreadPoolExecutor(8) as pool:
        plans = set(pool.map(lambda _: Console().send("plan s0"), range(8)))
    assert len(plans) == 1

    together = console.send("plan s7 s6 s5 s4 s3 s2 s1 s0")
    apart = ""
    for ship in range(8):
        reply = console.send(f"load s{ship}")
        apart += reply
        kg, liters = re.search(r"with (\d+) of 600000 kg and (\d+) of 600000 L", reply).groups()
        assert 540_000 <= max(int(kg), int(liters)) <= 600_000
    loaded = closed_in(reply)
    assert loaded >= 30
    assert priority_gained(console, together) >= priority_gained(console, apart) > 0

    for first in (1, 501):
        proposal = console.send("left s0 " + " ".join(map(str, range(first, first + 500))))
    damaged = closed_in(console.send("status"))
    accepted = closed_in(console.send(proposal.rsplit(": ", 1)[1].strip()))
    assert damaged < loaded and damaged < accepted == closed_in(proposal)

    console.send("load s0 s1", "error sailed")
    assert closed_in(console.send("load s1 s2 s3 s4 s5 s6 s7")) >= accepted

    for material in range(300):
        console.send(f"material {name('m', material)} 1 100000000 100000000")
    sailings = console.send("sailings")
    assert sailings.count("would be overloaded") == 8 and sailings.count("would bring less") > 1000
    assert console.send("plan s1 s2 s3 s4 s5 s6 s7").count("would be overloaded") == 7

    console.send("limits s0 100000000 100000000", "error sailed")
    console.send("limits s1 1 1", "error booked")
    assert "s1 would be overloaded" in console.send("limits s1 100000000 100000000")

    for line in ["eta s1 2027-09-30", f"stock {name('m', 0)} 0", "allot"]:
        console.send(line)
    for line in ["recover", "eta s7 2027-09-30", "cancel s6", "land s0", "materials", "sailings"]:
        console.send(line)
    console.send("today 2027-06-30", "error landed")
    for line in ["landed 2027-06-30", "today 2027-06-30"]:
        console.send(line)
    console.send(f"stage {name('p', 2)} {name('s', 0)} 5")
    console.send(f"start {name('p', 2)}")
    console.send(f"finish {name('p', 2)} 2027-06-30")
    console.send(f"show {name('p', 1)}")
    console.send(f"drop {name('p', 1)} {name('s', 8)}", "error weathertight")
    console.send(f"drop {name('p', 1)} {name('s', 0)}")
    console.send(f"release {name('p', 1)}")


server = start_server()
try:
    console = Console()
    describe_town(console)
    ship_and_recover(console)
    status = console.send("status")

    server.kill()
    server.wait()
    server = start_server()
    assert Console().send("status") == status

    server.terminate()
    assert server.wait(timeout=20) == 0
    print("slowest replies:", ", ".join(f"{verb} {took:.2f} s" for verb, took in slowest.items()))
finally:
    server.kill()
