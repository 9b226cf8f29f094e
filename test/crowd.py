#!/usr/bin/env python3
# Runs the built broker with more clients than it has room for, which can't happen in a scene. The
# test runner sets PROGRAM and PORT.
import contextlib
import datetime
import os
import secrets
import socket
import subprocess
import tempfile
import time

PORT = int(os.environ["PORT"])
TOKEN = secrets.token_hex(16)
MEMORY = "128M"
PLACES = 64  # the connections that fit in that
RESERVED = 16  # those that are kept for forecasters


@contextlib.contextmanager
def running_broker():
    with open("station.txt", "w") as file:
        file.write("HAZARD tornado\nCOUNTY adams ADAMS\nCOUNTY boone BOONE\nCHANNEL south UTC boone\n")
    broker = subprocess.Popen(
        [os.environ["PROGRAM"], "--listen", f"127.0.0.1:{PORT}", "--data", tempfile.mkdtemp(dir="."),
         "--station", "station.txt"],
        env={**os.environ, "FORECASTERS": f"ann:{TOKEN}", "STET_MEMORY": MEMORY},
        stdout=subprocess.PIPE,
    )
    try:
        assert broker.stdout.readline().startswith(b"listening"), "the broker didn't start"
        yield
    finally:
        broker.kill()
        broker.wait()


class Client:
    def __init__(self, text):
        self.socket = socket.create_connection(("127.0.0.1", PORT), timeout=60)
        self.input = self.socket.makefile()
        self.socket.sendall(text.encode())

    def read(self):
        return self.input.readline().rstrip("\n")


def expect_a_warning_to_reach(screen):
    issued = datetime.datetime.now(datetime.timezone.utc)
    until = issued + datetime.timedelta(hours=1)
    bulletin = f"START tornado.warning.1 {issued.isoformat()} {until.isoformat()} adams"
    forecaster = Client(f"LOGIN {TOKEN}\n{bulletin}\n")
    reply = forecaster.read()
    assert reply == "OK", reply
    assert forecaster.read() == "OK changed=adams"
    assert screen.read().startswith("SHOW adams tornado.warning.1 ")


def new_screen():
    screen = Client("SUBSCRIBE adams\n")
    assert screen.read() == "OK" and screen.read() == "TICKER NO WARNINGS IN FORCE"
    return screen


def too_many_screens():
    # A forecaster who pings first is only a guest until it has logged in.
    early = Client(f"PING\nLOGIN {TOKEN}\n")
    assert early.read() == "PONG" and early.read() == "OK"

    screens = [new_screen() for _ in range(PLACES - RESERVED)]
    for _ in range(PLACES):
        assert Client("SUBSCRIBE boone\n").input.read() == "ERR busy\n"
    assert Client("LOGIN\nPING\n").input.read() == "ERR args\nERR busy\n"

    # A screen that leaves frees its place.
    leaving = screens.pop()
    leaving.socket.shutdown(socket.SHUT_WR)
    assert leaving.input.read() == ""
    screens.append(new_screen())

    expect_a_warning_to_reach(screens[0])


# Every way to hold a connection without being there to publish: what's sent, and how many replies
# to wait for.
LOITERERS = [
    ("", 0),
    ("LOGIN ", 0),
    ("PING\n", 1),
    ("PING\nPI", 1),
    ("LOGIN\n", 1),
    ("CANCEL nonsense\n", 1),
    ("SUBSCRIBE boone\n", 1),
    (f"LOGIN {TOKEN}\nSUBSCRIBE boone\n", 2),
    ("CHANNEL east\n", 1),
    ("CHANNEL south\n", 1),
    (f"LOGIN {TOKEN}\nCHANNEL south\n", 2),
]


def crowd_of(kinds):
    """Whoever else is connected, a forecaster gets in, and a screen that was there stays."""
    screen = new_screen()
    crowd = []
    for i in range(2 * PLACES):
        text, replies = kinds[i % len(kinds)]
        crowd.append(Client(text))
        for _ in range(replies):
            crowd[-1].read()

    # A new client has five seconds for its first line.
    if any(replies == 0 for _, replies in kinds):
        time.sleep(6)
    expect_a_warning_to_reach(screen)


with running_broker():
    too_many_screens()

for kinds in [[kind] for kind in LOITERERS] + [LOITERERS]:
    print("a crowd that sends", [text.replace(TOKEN, "token") for text, _ in kinds], flush=True)
    with running_broker():
        crowd_of(kinds)
