#!/usr/bin/env python3
# Runs the built broker with more clients than it has room for, which can't happen in a scene. The
# test runner sets PROGRAM and PORT.
import contextlib
import datetime
import os
import secrets
import socket
import subprocess
import tempfile

PORT = int(os.environ["PORT"])
TOKEN = secrets.token_hex(16)
MEMORY = "128M"
PLACES = 64  # the connections that fit in that


@contextlib.contextmanager
def running_broker():
    broker = subprocess.Popen(
        [os.environ["PROGRAM"], "--listen", f"127.0.0.1:{PORT}", "--data", tempfile.mkdtemp(dir=".")],
        env={**os.environ, "FORECASTERS": f"ann:{TOKEN}", "STET_MEMORY": MEMORY},
        stdout=subprocess.PIPE,
    )
    try:
        assert broker.stdout.readline().startswith(b"listening"), "the broker didn't start"
        yield
    finally:
        broker.kill()
        broker.wait()


class Client:
    def __init__(self, text):
        self.socket = socket.create_connection(("127.0.0.1", PORT), timeout=60)
        self.input = self.socket.makefile()
        self.socket.sendall(text.encode())

    def read(self):
        return self.input.readline().rstrip("\n")


def expect_a_warning_to_reach(screen):
    issued = datetime.datetime.now(datetime.timezone.utc)
    until = issued + datetime.timedelta(hours=1)
    bulletin = f"START tornado.warning.1 {issued.isoformat()} {until.isoformat()} adams"
    forecaster = Client(f"LOGIN {TOKEN}\n{bulletin}\n")
    reply = forecaster.read()
    assert reply == "OK", reply
    assert forecaster.read() == "OK changed=adams"
    assert screen.read().startswith("SHOW adams tornado.warning.1 ")


def new_screen():
    screen = Client("SUBSCRIBE adams\n")
    assert screen.read() == "OK" and screen.read() == "TICKER NO WARNINGS IN FORCE"
    return screen


def too_many_screens():
    screen = new_screen()
    others = []
    for _ in range(PLACES):
        others.append(Client("SUBSCRIBE boone\n"))
        reply = others[-1].read()
    assert reply == "ERR busy", reply
    expect_a_warning_to_reach(screen)


with running_broker():
    too_many_screens()
