"""What the scripts share: the built server, a client that times its replies, and the largest town."""
import os
import random
import re
import socket
import subprocess
import time

PORT = int(os.environ["PORT"])
slowest = {}


def start_server():
    command = [os.environ["PROGRAM"], "--port", str(PORT), "--data", "data"]
    server = subprocess.Popen(command, stdout=subprocess.PIPE)
    assert server.stdout.readline().startswith(b"listening")
    return server


class Console:
    def __init__(self):
        self.stream = socket.create_connection(("127.0.0.1", PORT), timeout=60).makefile("rw")
        self.stream.readline()

    def send(self, line, expected="ok"):
        began = time.monotonic()
        print(line, file=self.stream, flush=True)
        reply = [self.stream.readline()]
        while reply[-1].startswith(" "):
            reply.append(self.stream.readline())
        assert reply[-1].startswith(expected), f"{line[:60]} gave {reply[-1]!r}"
        verb = line.split()[0]
        slowest[verb] = max(slowest.get(verb, 0), time.monotonic() - began)
        return "".join(reply)


def name(kind, number):
    return f"{kind}-{number}-".ljust(32, "x")


def closed_in(reply):
    return int(re.search(r"^ok (\d+) of 100", reply, re.M)[1])


def describe_town(console):
    rng = random.Random(1)
    console.send("season 2027-06-01 2027-10-15")
    for material in range(300):
        crate = f"{rng.randint(50_000, 1_000_000)} {rng.randint(5, 500)} {rng.randint(5, 500)}"
        console.send(f"material {name('m', material)} {crate}")
        console.send(f"stock {name('m', material)} {rng.randint(0, 3_000_000)}")
    for project in range(100):
        console.send(f"project {name('p', project)} {rng.randint(1, 100)}")
        for stage in range(12):
            needs = (f"{name('m', m)}={rng.randint(1, 1_000_000)}" for m in rng.sample(range(300), 25))
            days = rng.randint(1, 9)
            console.send(f"stage {name('p', project)} {name('s', stage)} {days} {' '.join(needs)}")
        console.send(f"weathertight {name('p', project)} {name('s', 8)}")
        if project % 10 == 0:
            console.send(f"protect {name('p', project)}")
