#!/usr/bin/env python3
"""Opens a town that was saved before the days of landings and starts were recorded.

undated.zip is that version's data folder. A frame ended on 07-03, the tin landed on 09-25, and the
roof was started that day.
"""
import os
import pathlib
import sys
import zipfile

sys.dont_write_bytecode = True
from console import Console, start_server

os.umask(0o077)
zipfile.ZipFile(pathlib.Path(__file__).with_name("undated.zip")).extractall("data")
server = start_server()
try:
    console = Console()
    assert "a: stays open, 1 of 2 stages" in console.send("status")

    # Neither day is on record, so only the frame's end is a limit.
    console.send("landed 2027-07-01", "error invalid")
    console.send("finish a 2027-07-02", "error invalid: expected a date from 2027-07-03 on")
    console.send("finish a 2027-07-03")
    console.send("today 2027-07-01")

    # The next landing is recorded.
    console.send("sailing t 2027-08-01 1 1")
    console.send("land t")
    console.send("today 2027-07-31", "error landed")
finally:
    server.kill()
