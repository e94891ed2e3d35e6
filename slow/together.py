#!/usr/bin/env python3
"""Loads eight ships together in the largest town, which has to take under five seconds.

The gate's scripts may get a slower build, and share the machine. So run this one by hand,
after `stet build`:

    cd $(mktemp -d) && PORT=7000 PROGRAM=$OLDPWD/tmp/main $OLDPWD/slow/together.py
"""
import pathlib
import re
import sys
from concurrent.futures import ThreadPoolExecutor

sys.dont_write_bytecode = True
sys.path.append(str(pathlib.Path(__file__).parent.parent / "test"))
from console import Console, closed_in, describe_town, slowest, start_server


def load_together(console, dates):
    """Loads eight ships at once, delays one, tops them all up, and takes them away again."""
    ships = [f"t{ship}" for ship in range(8)]
    for ship, date in zip(ships, dates):
        console.send(f"sailing {ship} {date} 600000 600000")
    line = " ".join(reversed(ships))
    with ThreadPoolExecutor(2) as pool:
        plan, again = pool.map(lambda _: Console().send(f"plan {line}"), range(2))
    assert plan == again

    reply = console.send(f"load {line}")
    assert plan.startswith(reply.rstrip())
    loads = re.findall(r"with (\d+) of 600000 kg and (\d+) of 600000 L", reply)
    assert len(loads) == 8 and all(540_000 <= max(map(int, load)) <= 600_000 for load in loads)

    console.send("eta t0 2027-09-15")
    console.send("cancel t7")
    console.send("sailing t7 2027-06-01 600000 600000")
    delayed = closed_in(console.send("status"))
    assert closed_in(console.send(f"load {line}")) > delayed

    for ship in ships:
        console.send(f"cancel {ship}")


server = start_server()
try:
    console = Console()
    describe_town(console)
    load_together(console, [f"2027-07-{1 + 4 * ship:02}" for ship in range(8)])

    # The search does most when there are few dates to tell apart.
    load_together(console, ["2027-06-01"] * 8)
    print(f"slowest: plan {slowest['plan']:.2f} s, load {slowest['load']:.2f} s")
    assert slowest["plan"] < 5 and slowest["load"] < 5
finally:
    server.kill()
