#!/usr/bin/env python3
# Sends batches to the built broker and hangs up without reading, since only real sockets show what
# the system keeps after a reset. The test runner sets PROGRAM and PORT.
import datetime
import os
import pathlib
import random
import secrets
import signal
import socket
import struct
import subprocess
import tempfile
import time

PORT = int(os.environ["PORT"])
TOKEN = secrets.token_hex(16)
LOGIN = f"LOGIN {TOKEN}\n"
NOW = datetime.datetime.now(datetime.timezone.utc)


def floods(first, last):
    times = f"{NOW:%FT%TZ} {NOW + datetime.timedelta(hours=2):%FT%TZ}"
    return "".join(f"START flood.warning.{number} {times} adams\n" for number in range(first, last + 1))


def by_cat(batch):
    pathlib.Path("batch").write_text(batch)
    subprocess.run(["bash", "-c", f"cat batch > /dev/tcp/127.0.0.1/{PORT}"], check=True)


def by_reset(batch):
    with socket.create_connection(("127.0.0.1", PORT), timeout=60) as sender:
        sender.setsockopt(socket.SOL_SOCKET, socket.SO_LINGER, struct.pack("ii", 1, 0))
        sender.sendall(batch.encode())


def floods_on_air():
    with socket.create_connection(("127.0.0.1", PORT), timeout=60) as screen:
        screen.sendall(b"SUBSCRIBE adams\n")
        numbers = []
        for line in screen.makefile():
            if line.startswith("TICKER"):
                return sorted(numbers)
            if line.startswith("SHOW"):
                numbers.append(int(line.split()[2].removeprefix("flood.warning.")))


def expect_floods(count, batch, send=by_cat, within=2):
    """On a fresh broker, the batch puts just the first `count` floods on air, and the loss is logged."""
    broker = subprocess.Popen(
        [os.environ["PROGRAM"], "--listen", f"127.0.0.1:{PORT}", "--data", tempfile.mkdtemp(dir=".")],
        env={**os.environ, "FORECASTERS": f"ann:{TOKEN}"},
        stdout=subprocess.PIPE,
        stderr=subprocess.PIPE,
    )
    try:
        assert broker.stdout.readline().startswith(b"listening"), "the broker didn't start"

        # However busy this machine is, the sender has gone before its first reply.
        broker.send_signal(signal.SIGSTOP)
        send(batch)
        broker.send_signal(signal.SIGCONT)

        expected = list(range(1, count + 1))
        deadline = time.time() + within
        while floods_on_air() != expected:
            assert time.time() < deadline, f"{len(floods_on_air())} of {count} floods are on air"
            time.sleep(0.05)

        time.sleep(0.3)
        assert floods_on_air() == expected, "the batch went on too far"
    finally:
        broker.kill()
        log = broker.communicate()[1].decode()

    assert log.count("replies to ann couldn't be delivered") == 1, log
    assert TOKEN not in log


def draw_batch(rng):
    """Returns a count of floods, and a batch that puts them on air and is longer than one read."""
    batch = rng.choice(["", "PING\n", "PING\n" * 1_000]) + LOGIN
    count = 0
    while len(batch) < 25_000:
        count += 1
        batch += floods(count, count).rstrip().ljust(rng.choice([0, 0, 5_000])) + rng.choice(["\n", "\r\n"])
        batch += rng.choice(["", "", "PING\n", "CANCEL nonsense\n", LOGIN])

    extra = floods(count + 1, count + 1)
    enders = ["HELLO\n", "\n", "LOGIN wrong\n", "SUBSCRIBE adams\n"]
    return count, batch + rng.choice(["", extra[:-1], extra[:-2]] + [ender + extra for ender in enders])


expect_floods(3, LOGIN + floods(1, 3))
expect_floods(50, LOGIN + floods(1, 50))
expect_floods(4, LOGIN + floods(1, 4) + "HELLO\n" + floods(5, 5))
expect_floods(4, LOGIN + floods(1, 4) + "LOGIN wrong\n" + floods(5, 5))
expect_floods(4, LOGIN + floods(1, 5).removesuffix("\n"))

for seed in range(20):
    print("drawn batch", seed, flush=True)
    expect_floods(*draw_batch(random.Random(seed)), send=[by_cat, by_reset][seed % 2], within=30)
