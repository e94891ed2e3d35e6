"""What the scripts share: the built server, and a client that times its replies."""
import os
import socket
import subprocess
import time

PORT = int(os.environ["PORT"])
slowest = {}


def start_server():
    command = [os.environ["PROGRAM"], "--port", str(PORT), "--data", "data"]
    server = subprocess.Popen(command, stdout=subprocess.PIPE)
    assert server.stdout.readline().startswith(b"listening")
    return server


class Console:
    def __init__(self):
        self.stream = socket.create_connection(("127.0.0.1", PORT), timeout=60).makefile("rw")
        self.stream.readline()

    def send(self, line, expected="ok"):
        began = time.monotonic()
        print(line, file=self.stream, flush=True)
        reply = [self.stream.readline()]
        while reply[-1].startswith(" "):
            reply.append(self.stream.readline())
        assert reply[-1].startswith(expected), f"{line[:60]} gave {reply[-1]!r}"
        verb = line.split()[0]
        slowest[verb] = max(slowest.get(verb, 0), time.monotonic() - began)
        return "".join(reply)
