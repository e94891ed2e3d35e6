#!/usr/bin/env python3
"""Types README.md's example into a new server, which has to reply just as shown."""
import pathlib
import re
import sys

sys.dont_write_bytecode = True
from console import Console, start_server

readme = (pathlib.Path(__file__).parent.parent / "README.md").read_text()
session = "".join(re.findall(r"^```\n(.*?)^```$", readme, re.M | re.S))

# Each command, and its reply unless that's a bare ok.
steps = re.findall(r"^(\S.*)\n((?: .*\n)*ok.*\n)?", session, re.M)
assert steps and "".join(f"{command}\n{reply}" for command, reply in steps) == session

server = start_server()
try:
    console = Console()
    for command, shown in steps:
        reply = console.send(command)
        assert reply == (shown or "ok\n"), f"{command} gave\n{reply}"
finally:
    server.kill()
