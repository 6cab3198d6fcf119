#!/usr/bin/env python3
"""Has players' machines ignore every packet of their connections, over real sockets.

It takes about four minutes, and needs Linux: PROGRAM=tmp/main slow/outages.py
"""
import contextlib
import ctypes
import os
import socket
import struct
import subprocess
import time
from concurrent.futures import ThreadPoolExecutor

SO_ATTACH_FILTER, SO_DETACH_FILTER = 26, 27
WELCOME = "Welcome, {}. Type help to learn the game.\n"
TAKEN = "? Someone here has that name. Pick another.\n"


class Client:
    def __init__(self, port, name):
        self.socket = socket.create_connection(("127.0.0.1", port), timeout=90)
        self.lines = self.socket.makefile()
        self.read()
        self.greeting = self.ask(name)

    def read(self):
        line = self.lines.readline()
        assert line, "the server hung up"
        return line

    def ask(self, command, lines=1):
        """Returns the reply, and keeps the news that came before it."""
        self.socket.sendall(f"{command}\n".encode())
        self.news = []
        while (line := self.read()).startswith("*"):
            self.news.append(line)
        return line + "".join(self.read() for _ in range(lines - 1))

    def vanish(self):
        time.sleep(0.3)  # The system may put off acknowledging the last reply.
        drop_all = ctypes.create_string_buffer(struct.pack("HBBI", 6, 0, 0, 0))
        program = struct.pack("HP", 1, ctypes.addressof(drop_all))
        self.socket.setsockopt(socket.SOL_SOCKET, SO_ATTACH_FILTER, program)

    def reappear(self):
        self.socket.setsockopt(socket.SOL_SOCKET, SO_DETACH_FILTER, 0)


@contextlib.contextmanager
def fresh_bay():
    """Yields the port of a new server, ann, who has a plate, and bo, who only watches."""
    command = [os.environ["PROGRAM"], "--listen", "127.0.0.1:0", "--seed", "8"]
    with subprocess.Popen(command, stdout=subprocess.PIPE, text=True) as server:
        try:
            port = int(server.stdout.readline().rsplit(":", 1)[1])
            time.sleep(1.1)
            ann = Client(port, "ann")
            assert ann.ask("start 14 11") == "Slush gathers into plate 1.\n"
            yield port, ann, Client(port, "bo")
        finally:
            server.terminate()


def vanishes_for_good(half_line):
    with fresh_bay() as (port, ann, bo):
        ann.socket.sendall(half_line)
        ann.vanish()
        bo.read()
        time.sleep(58)
        assert Client(port, "ann").greeting == TAKEN

        time.sleep(16)
        again = Client(port, "ann")
        assert again.greeting == WELCOME.format("ann"), again.greeting
        assert again.ask("who", 3).endswith("\nann: 0 points, plates 1\nbo: 0 points, no plates\n")


def vanishes_for_20_s():
    with fresh_bay() as (port, ann, bo):
        time.sleep(15)  # The first news comes in second 30, and she should miss some.
        ann.vanish()
        for second in range(200):
            if second == 20:
                bo.ask("seasons")
                missed = bo.news
                ann.reappear()
            for name in ["ann", "bo"]:
                assert Client(port, name).greeting == TAKEN
            time.sleep(1)

        assert missed and [ann.read() for _ in missed] == missed
        assert ann.ask("who", 3).endswith("\nann: 0 points, plates 1\nbo: 0 points, no plates\n")


with ThreadPoolExecutor() as pool:
    runs = [pool.submit(vanishes_for_good, half_line) for half_line in [b"", b"nudge 1"]]
    for run in runs + [pool.submit(vanishes_for_20_s)]:
        run.result()
print("passed")
