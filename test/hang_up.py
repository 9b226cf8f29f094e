#!/usr/bin/env python3
# Sends batches to the built broker and hangs up without reading, since only real sockets show what
# the system keeps after a reset. The test runner sets PROGRAM and PORT.
import datetime
import os
import pathlib
import secrets
import socket
import subprocess
import tempfile
import time

PORT = int(os.environ["PORT"])
TOKEN = secrets.token_hex(16)
LOGIN = f"LOGIN {TOKEN}\n"
NOW = datetime.datetime.now(datetime.timezone.utc)


def floods(first, last):
    times = f"{NOW:%FT%TZ} {NOW + datetime.timedelta(hours=2):%FT%TZ}"
    return "".join(f"START flood.warning.{number} {times} adams\n" for number in range(first, last + 1))


def by_cat(batch):
    pathlib.Path("batch").write_text(batch)
    subprocess.run(["bash", "-c", f"cat batch > /dev/tcp/127.0.0.1/{PORT}"], check=True)


def floods_on_air():
    with socket.create_connection(("127.0.0.1", PORT), timeout=60) as screen:
        screen.sendall(b"SUBSCRIBE adams\n")
        numbers = []
        for line in screen.makefile():
            if line.startswith("TICKER"):
                return sorted(numbers)
            if line.startswith("SHOW"):
                numbers.append(int(line.split()[2].removeprefix("flood.warning.")))


def expect_floods(count, batch, send=by_cat, within=2):
    """On a fresh broker, the batch puts just the first `count` floods on air, and the loss is logged."""
    broker = subprocess.Popen(
        [os.environ["PROGRAM"], "--listen", f"127.0.0.1:{PORT}", "--data", tempfile.mkdtemp(dir=".")],
        env={**os.environ, "FORECASTERS": f"ann:{TOKEN}"},
        stdout=subprocess.PIPE,
        stderr=subprocess.PIPE,
    )
    try:
        assert broker.stdout.readline().startswith(b"listening"), "the broker didn't start"
        send(batch)
        expected = list(range(1, count + 1))
        deadline = time.time() + within
        while floods_on_air() != expected:
            assert time.time() < deadline, f"{len(floods_on_air())} of {count} floods are on air"
            time.sleep(0.05)

        time.sleep(0.3)
        assert floods_on_air() == expected, "the batch went on too far"
    finally:
        broker.kill()
        log = broker.communicate()[1].decode()

    assert log.count('replies to "ann" couldn\'t be delivered') == 1, log
    assert TOKEN not in log


expect_floods(3, LOGIN + floods(1, 3))
expect_floods(50, LOGIN + floods(1, 50))
expect_floods(4, LOGIN + floods(1, 4) + "HELLO\n" + floods(5, 5))
expect_floods(4, LOGIN + floods(1, 4) + "LOGIN wrong\n" + floods(5, 5))
expect_floods(4, LOGIN + floods(1, 5).removesuffix("\n"))
